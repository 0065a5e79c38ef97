// `summarize` and `best_summary` keep the rules and find the best, on generated trees.

import summary_tree { Budget, Tree, best_summary, best_zoom, expand, summarize }
import /helpers {
  Dozens, Shape, Sprouts, Weights, draw, grow, grow_lopsided, grow_near_ties, tied_family,
  two_chains,
}
import /model
import /test/reference

test "every summary keeps the rules" (sprouts: Sprouts, budget: Budget) {
  nodes = grow(sprouts, each(1, 4, 65_535))
  tree = Tree.new(nodes)
  found = summarize(tree, budget)
  expect found.size == min(budget, nodes.size)
  for at, summary in found {
    expect summary.boxes.size == at + 1
    model.expect_rules_hold(nodes, summary)
  }

  expect best_summary(tree, budget) == found[found.size - 1]
}

test "however many siblings tie, they're shown in order of id" (seed: Int) {
  nodes = draw(seed, 100, each(Shape.top_heavy, :two_levels), :tied)
  tree = Tree.new(nodes)
  model.expect_rules_hold(nodes, best_summary(tree, each(50, 100)))
}

test "a budget that leaves most of a tree out of reach changes no summary" (seed: Int) {
  nodes = draw(seed, 60, each(Shape.all), each(Weights.all))
  tree = Tree.new(nodes)
  found = summarize(tree, nodes.size)
  for budget in [5, 13, 20, 40] {
    expect summarize(tree, budget) == found[..budget]
    expect best_summary(tree, budget) == found[budget - 1]
  }

  model.expect_rules_hold(nodes, found[19])
}

test "no allowed summary has more entropy" (sprouts: Sprouts) {
  nodes = grow(sprouts, each(1, 4, 65_535))
  tree = Tree.new(nodes)
  for budget in 1..=nodes.size { model.expect_best(nodes, summarize(tree, budget)) }
}

// Generated trees seldom have ties among branches that can be opened.
test "the best is found among up to four siblings that tie, with heavier and lighter ones" {
  nodes = tied_family([each(0..4), each(0..4), each(0..4)], each(0..5))
  tree = Tree.new(nodes)
  found = summarize(tree, nodes.size)
  model.expect_best(nodes, found)
  for at, summary in found {
    model.expect_rules_hold(nodes, summary)
    expect best_summary(tree, at + 1) == summary
  }
}

test "the best is found at every size, in trees of dozens of nodes" (seed: Int, size: Dozens) {
  nodes = draw(seed, size, each(Shape.all), each(Weights.all))
  tree = Tree.new(nodes)
  best = reference.best_entropies(nodes, size)
  for budget in [13, 20, nodes.size] { model.expect_entropies(summarize(tree, budget), best) }
}

test "the best is found, within the rules, among huge siblings that nearly tie" (sprouts: Sprouts) {
  nodes = grow_near_ties(sprouts)
  found = summarize(Tree.new(nodes), nodes.size)
  model.expect_best(nodes, found)
  for summary in found { model.expect_rules_hold(nodes, summary) }
}

test "light nodes are divided in the best way beside heavy ones" (sprouts: Sprouts, seed: Int) {
  nodes = grow_lopsided(sprouts, each(4, 100, 65_535), seed)
  model.expect_exactly_best(nodes, summarize(Tree.new(nodes), nodes.size))
}

type Hundreds = Int where 100 <= it <= 700

// Generated trees don't come close to a tie. These two sets of numbers have the same sum, and so do
// their powers up to the fifth, so their gains are alike to between 9 and 14 digits.
test "of two branches that nearly tie, the better is opened whatever the total is" (
  base: Hundreds,
  is_swapped: Bool,
) {
  var first = [0, 5, 6, 16, 17, 22].map(extra => base + extra)
  var second = [1, 2, 10, 12, 20, 21].map(extra => base + extra)
  if is_swapped { swap(edit first, edit second) }
  worse = if model.exact_gain(first) < model.exact_gain(second) { 1 } else { 8 }
  for shift in [0, 1, 4, 20, 63] {
    tree = two_chains((Int.max_value() - 2 * first.sum()) >> shift, first, second)
    summary = summarize(tree, 15)[14]
    expect summary.boxes.any(box => box.contents == :folded(worse))
    expect best_zoom(summary.boxes[0], 15) == summary
    expect expand(best_summary(tree, 3), 0, 15) == summary
  }
}
