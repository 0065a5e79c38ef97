// What several of the generated checks do.

import summary_tree { Node, Summary, SummaryBox, Tree, reveal_node, summarize }
import /model

// A box for each branch and each group that any summary of the tree has.
pub fn parts_of(nodes: [Node]) -> List<SummaryBox> {
  var parts = Map<List<Int>, SummaryBox>()
  for summary in summarize(Tree.new(nodes), nodes.size) {
    for box in summary.boxes { parts[model.tops_of(box)] = box }
  }

  parts.values()
}

// Reveals a node, and checks all but that it added the fewest boxes, which is slow to work out.
pub fn checked_reveal(nodes: [Node], part: [Int], before: Summary, id: Int) -> Summary {
  (after, position) = reveal_node(before, id)
  model.expect_rules_hold_in(nodes, part, after)
  model.expect_revealed(nodes, before, id, after, position)
  after
}
