// Claims about several calls, each on a function that makes them.

import ./summary { keeps_the_rules }
import ./summary_tree { Summary, Tree }

// A summary can be read in every way, given the tree that was summarized. `summarize` and
// `best_summary` are both proved to return what this requires.
pub fn read_all_of(summary: Summary, tree: Tree) {
  proved require keeps_the_rules(tree, summary.boxes)
  claim never panics
  claim terminates

  proof tree.root_weighs_all()
  prove every box in summary.boxes { box.weight >= 0 }
  _ = summary.entropy()
  for box in summary.boxes {
    _ = box.members(tree)
    if box.contents is :others(others) { _ = others.siblings(tree) }
  }
}
