// Condenses a large weighted tree to a chosen number of boxes. It decides which branches to open,
// and how many of each node's lightest children to lump together as others, so that the weight is
// spread over the boxes as evenly as it can be.

pub module

import ./plan { Part }
import ./search { Search }
import ./summary as summaries
import ./tree as trees

pub type Node = trees.Node
pub type Tree = trees.Tree
pub type TreeError = trees.TreeError
pub type Summary = summaries.Summary
pub type SummaryBox = summaries.SummaryBox
pub type Contents = summaries.Contents
pub type Others = summaries.Others

// The most boxes that a summary may have. Check a number from outside with `Budget.of(n)`.
pub type Budget = Int where it >= 1

// Returns the best summary with one box, the best with two, and so on up to the budget. The list
// ends sooner if the tree has fewer nodes than that. The search counts boxes in 32 bits.
pub fn summarize(tree: Tree, budget: Budget) -> List<Summary> {
  require min(budget, tree.nodes.size) < 1 << 32
  claim never panics
  claim terminates
  claim result.size == min(budget, tree.nodes.size)
  claim every at, summary in result { summary.boxes.size == at + 1 and is_of_all(summary, tree) }

  largest = min(budget, tree.nodes.size)
  search = Search.new(tree, largest)
  List.filled_by(largest, at => summary_of_size(tree, search, at + 1))
}

// Returns the last summary that `summarize` would, without laying out the smaller ones. None of
// those has more entropy.
pub fn best_summary(tree: Tree, budget: Budget) -> Summary {
  require min(budget, tree.nodes.size) < 1 << 32
  claim never panics
  claim terminates
  claim result.boxes.size == min(budget, tree.nodes.size)
  claim is_of_all(result, tree)

  size = min(budget, tree.nodes.size)
  summary_of_size(tree, Search.new(tree, size), size)
}

fn summary_of_size(tree: Tree, search: Search, size: Int) -> Summary {
  proved require search.is_of(tree) and 1 <= size <= min(search.budget(), tree.nodes.size)
  claim result.boxes.size == size and is_of_all(result, tree)

  summaries.lay_out(tree, search.plan(tree, size))
}

// Whether a summary shows a whole tree, by all of the rules.
pub spec fn is_of_all(summary: Summary, tree: Tree) -> Bool {
  whole = Part.branch(tree, tree.root)
  summary.is_of(tree, whole)
    and summaries.keeps_the_rules(tree, whole, summary.boxes)
    and summaries.covers_the_tree(tree, summary.boxes)
    and summaries.is_in_order(tree, summary.boxes)
}
