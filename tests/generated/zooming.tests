// `zoom` and `best_zoom` keep the rules and find the best, on generated trees.

import summary_tree { Budget, Tree, best_summary, best_zoom, summarize, zoom }
import /helpers { Sprouts, grow, grow_each_way, grow_lopsided }
import /model
import ./common { parts_of }

test "a zoom gives the best summaries of just its box's part" (sprouts: Sprouts, budget: Budget) {
  nodes = grow_each_way(sprouts)
  for box in parts_of(nodes) {
    found = zoom(box, budget)
    model.expect_zoomed(nodes, box, budget, found)
    for at, summary in found { expect best_zoom(box, at + 1) == summary }
  }
}

test "a zoom divides light nodes in the best way beside heavy ones" (sprouts: Sprouts, seed: Int) {
  nodes = grow_lopsided(sprouts, each(4, 65_535), seed)
  for box in parts_of(nodes) {
    model.expect_exactly_best_in(nodes, model.tops_of(box), zoom(box, nodes.size))
  }
}

test "zooming on the root is summarizing the tree" (sprouts: Sprouts, budget: Budget) {
  tree = Tree.new(grow(sprouts, 4))
  expect zoom(best_summary(tree, each(1, 3)).boxes[0], budget) == summarize(tree, budget)
}
