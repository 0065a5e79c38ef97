// Condenses a large weighted tree to a chosen number of boxes. It decides which branches to open,
// and how many of each node's lightest children to lump together as others, so that the weight is
// spread over the boxes as evenly as it can be.

pub module

import ./part { Part, root_is_all }
import ./plan { Plan }
import ./search { Search, spend_boxes }
import ./summary as summaries
import ./tree as trees

pub type Node = trees.Node
pub type Tree = trees.Tree
pub type TreeError = trees.TreeError
pub type Summary = summaries.Summary
pub type SummaryBox = summaries.SummaryBox
pub type Contents = summaries.Contents
pub type Others = summaries.Others

// The most boxes that a summary may have. Check a number from outside with `Budget.of(n)`.
pub type Budget = Int where it >= 1

// Why a summary couldn't be expanded or folded.
pub type ExploreError =
  | unknown_position(Int)
  | budget_too_small(Int)  // The number is how many boxes the summary already has.

ExploreError is Shown {
  fn text(self) -> Text {
    match self {
      :unknown_position(position) => "the summary has no box at position {position}"
      :budget_too_small(size) => "the budget is less than the summary's size, which is {size}"
    }
  }
}

// Why a node couldn't be revealed. The number is the id that was asked for.
pub type RevealError =
  | unknown_node(Int)
  | outside_part(Int)  // The tree has this node, but the summary is zoomed on another part.

RevealError is Shown {
  fn text(self) -> Text {
    match self {
      :unknown_node(id) => "the tree has no node {id}"
      :outside_part(id) => "node {id} is outside the part of the tree that's on show"
    }
  }
}

// Returns the best summary with one box, the best with two, and so on up to the budget. The list
// ends sooner if the tree has fewer nodes than that. The search counts boxes in 32 bits.
pub fn summarize(tree: Tree, budget: Budget) -> List<Summary> {
  require min(budget, tree.nodes.size) < 1 << 32
  claim never panics
  claim terminates
  claim result.size == min(budget, tree.nodes.size)
  claim every at, summary in result { summary.boxes.size == at + 1 and is_of_all(summary, tree) }

  proof root_is_all(tree)
  best_of_each_size(tree, Part.branch(tree, tree.root), budget)
}

// Returns the last summary that `summarize` would, without laying out the smaller ones. None of
// those has more entropy.
pub fn best_summary(tree: Tree, budget: Budget) -> Summary {
  require min(budget, tree.nodes.size) < 1 << 32
  claim never panics
  claim terminates
  claim result.boxes.size == min(budget, tree.nodes.size)
  claim is_of_all(result, tree)

  proof root_is_all(tree)
  best_of_largest_size(tree, Part.branch(tree, tree.root), budget)
}

// Like `summarize`, for just a box's part of its tree: the whole branch of a folded or opened node,
// or the branches of a group's siblings without their parent.
pub fn zoom(box: SummaryBox, budget: Budget) -> List<Summary> {
  require min(budget, box.source.nodes.size) < 1 << 32
  claim never panics
  claim terminates
  claim result.size == min(budget, box.part().size(box.tree()))
  claim every at, summary in result {
    summary.boxes.size == at + 1 and summary.is_of(box.tree(), box.part())
  }

  best_of_each_size(box.source, box.part(), budget)
}

// Returns the last summary that `zoom` would, without laying out the smaller ones.
pub fn best_zoom(box: SummaryBox, budget: Budget) -> Summary {
  require min(budget, box.source.nodes.size) < 1 << 32
  claim never panics
  claim terminates
  claim result.boxes.size == min(budget, box.part().size(box.tree()))
  claim result.is_of(box.tree(), box.part())

  best_of_largest_size(box.source, box.part(), budget)
}

// Returns the best summary with `budget` boxes that can be made by splitting the box at this
// position, and those under it. It has fewer if they run out of nodes. Nothing on show is hidden.
pub fn expand(summary: Summary, position: Int, budget: Int) -> Summary fails ExploreError {
  require min(budget, summary.boxes[0].source.nodes.size) < 1 << 32
  claim never panics
  claim terminates
  claim succeeds == (0 <= position < summary.boxes.size <= budget)
  claim if fails ExploreError(reason) { reason.is_true_of(summary, position) }
  claim if succeeds {
    result.boxes.size == min(budget, summary.boxes.size + summary.room_within(position))
      and (result.boxes.size > summary.boxes.size or identical(result, summary))
  }

  claim if succeeds {
    result.is_of(summary.tree(), summary.on_show())
      and result.hides_nothing_of(summary)
      and result.keeps_all_outside(summary, position)
  }

  size = summary.boxes.size
  chosen = summary.boxes.get(position) else fail :unknown_position(position)
  if budget < size { fail :budget_too_small(size) }

  proof summary.having_room(position)
  parts = summary.closed_parts_within(position)
  if budget == size or parts.is_empty() { return summary }

  tree = chosen.source
  prove identical(tree.value, summary.tree())
  var plan = summary.plan()
  spec earlier = plan
  spend_boxes(tree, edit plan, parts, min(budget, tree.nodes.size) - size)
  expanded = summaries.lay_out(tree, plan)
  proof expanded.expanding(plan, summary, earlier, position, parts)
  expanded
}

// Returns a summary in which the opened node at this position is one box, for its whole branch.
// Nothing else is regrouped, and any other kind of box is left as it is.
pub fn fold(summary: Summary, position: Int) -> Summary fails ExploreError {
  claim never panics
  claim terminates
  claim succeeds == (0 <= position < summary.boxes.size)
  claim if fails ExploreError(reason) { reason.is_true_of(summary, position) }
  claim if succeeds {
    result.is_of(summary.tree(), summary.on_show())
      and if summary.boxes[position].contents is :opened(id) {
        result.has_folded(id) and result.keeps_all_outside(summary, position)
      } else {
        identical(result, summary)
      }
  }

  chosen = summary.boxes.get(position) else fail :unknown_position(position)
  :opened(top) = chosen.contents else return summary

  tree = chosen.source
  var plan = summary.plan()
  spec earlier = plan
  proof summary.opening_within(earlier, position, top)
  plan.fold(tree, top, summary.opened_within(position))
  folded = summaries.lay_out(tree, plan)
  proof folded.folding(plan, summary, earlier, position, top)
  folded
}

// Returns a summary in which this node has a box of its own, and that box's position. It opens the
// branches on the way down, and takes each node on the way out of its group. Heavier siblings come
// out with it, and so does one that would be left alone. Nothing on show is hidden.
pub fn reveal_node(summary: Summary, id: Int) -> (Summary, Int) fails RevealError {
  claim never panics
  claim terminates
  claim succeeds == (summary.tree().has(id) and summary.on_show().holds(summary.tree(), id))
  claim if fails RevealError(reason) { reason.is_true_of(summary, id) }
  claim if succeeds {
    result.0.shows_at(id, result.1)
      and if summary.shows(id) {
        identical(result.0, summary)
      } else {
        result.0.boxes[result.1].contents is :folded(_)
      }
  }

  claim if succeeds {
    result.0.is_of(summary.tree(), summary.on_show())
      and result.0.hides_nothing_of(summary)
      and result.0.keeps_all_without(summary, id)
      and result.0.adds_only_for(summary, id)
  }

  tree = summary.boxes[0].source
  if not 0 <= id < tree.nodes.size { fail :unknown_node(id) }
  proof summary.showing_within(id)
  if summary.find_node(id) is some(position) { return (summary, position) }

  var plan = summary.plan()
  spec earlier = plan
  way = plan.part.way_to(tree, id) else fail :outside_part(id)
  plan.show(tree, way)
  revealed = summaries.lay_out(tree, plan)
  proof revealed.revealing(plan, summary, earlier, id)
  position = revealed.find_node(id) else panic("the plan shows the node")
  (revealed, position)
}

fn best_of_each_size(tree: Tree, part: Part, budget: Budget) -> List<Summary> {
  proved require part.is_of(tree) and min(budget, tree.nodes.size) < 1 << 32
  claim result.size == min(budget, part.size(tree))
  claim every at, summary in result { summary.boxes.size == at + 1 and summary.is_of(tree, part) }

  proof part.counts(tree)
  search = Search.new(tree, part, min(budget, tree.nodes.size))
  List.filled_by(search.largest(), at => summaries.lay_out(tree, search.plan(tree, at + 1)))
}

fn best_of_largest_size(tree: Tree, part: Part, budget: Budget) -> Summary {
  proved require part.is_of(tree) and min(budget, tree.nodes.size) < 1 << 32
  claim result.boxes.size == min(budget, part.size(tree)) and result.is_of(tree, part)

  proof part.counts(tree)
  var plan = Plan.new(part)
  proof plan.starting(tree)
  spend_boxes(tree, edit plan, [part], min(budget, tree.nodes.size) - 1)
  summaries.lay_out(tree, plan)
}

// Whether a summary shows a whole tree, by all of the rules.
pub spec fn is_of_all(summary: Summary, tree: Tree) -> Bool {
  whole = Part.branch(tree, tree.root)
  summary.is_of(tree, whole)
    and summaries.keeps_the_rules(tree, whole, summary.boxes)
    and summaries.covers_the_tree(tree, summary.boxes)
    and summaries.is_in_order(tree, summary.boxes)
}

pub spec fn ExploreError.is_true_of(self, summary: Summary, position: Int) -> Bool {
  is_known = 0 <= position < summary.boxes.size
  match self {
    :unknown_position(named) => named == position and not is_known
    :budget_too_small(size) => size == summary.boxes.size and is_known
  }
}

pub spec fn RevealError.is_true_of(self, summary: Summary, id: Int) -> Bool {
  tree = summary.tree()
  match self {
    :unknown_node(named) => named == id and not tree.has(id)
    :outside_part(named) => named == id and tree.has(id) and not summary.on_show().holds(tree, id)
  }
}
