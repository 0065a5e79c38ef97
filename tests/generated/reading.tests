// `members`, `entropy` and `==`, on generated trees.

import summary_tree { Tree, best_summary, summarize }
import /helpers { Sprouts, grow, grow_near_ties, reweigh, root_with_leaves }
import /model

test "two trees' summaries list their own nodes, and are equal just if they're alike" (
  sprouts: Sprouts,
  seed: Int,
) {
  planned = grow(sprouts, 4)
  spent = reweigh(planned, seed)
  (plans, actuals) = (summarize(Tree.new(planned), 10), summarize(Tree.new(spent), 10))
  for actual in actuals { model.expect_rules_hold(spent, actual) }
  for plan in plans {
    model.expect_rules_hold(planned, plan)
    for actual in actuals { model.expect_equal_just_if_alike(plan, actual) }
  }
}

type Thousands = Int where 1 <= it <= 5000

// Rounding piles up fastest where the same few weights are repeated.
test "entropy is as accurate for many boxes as for few" (sprouts: Sprouts, size: Thousands) {
  weights = each(grow(sprouts, 4), grow_near_ties(sprouts)).map(node => node.weight / size + 1)
  tree = root_with_leaves(List.filled_by(size, at => weights[at % weights.size]))
  summary = best_summary(tree, tree.nodes.size)
  expect (summary.entropy() - model.exact_entropy(summary.boxes.map(box => box.weight))).abs()
    < 1e-14
}
