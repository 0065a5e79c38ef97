// `expand` only splits, and does so in the best way, on generated trees.

import summary_tree { Tree, best_summary, expand, summarize, zoom }
import /helpers { Dozens, Shape, Sprouts, Weights, draw, grow_lopsided, tied_family }
import /model
import /test/reference

test "an expansion divides light nodes in the best way beside heavy ones" (
  sprouts: Sprouts,
  seed: Int,
) {
  nodes = grow_lopsided(sprouts, each(4, 65_535), seed)
  for before in summarize(Tree.new(nodes), nodes.size) {
    for extra in 1..=3 {
      model.expect_exactly_best_expansion(
        nodes,
        before,
        0,
        expand(before, 0, before.boxes.size + extra),
      )
    }
  }
}

test "the best is found when a group of siblings that tie is zoomed or expanded" {
  nodes = tied_family([each(0..3), each(0..3), each(0..3)], each(0..5))
  for before in summarize(Tree.new(nodes), 7) {
    for position, box in before.boxes {
      if position > 0 and box.contents is not :others(_) { continue }
      model.expect_zoomed(nodes, box, 8, zoom(box, 8))
      for budget in before.boxes.size + 1..=before.boxes.size + 3 {
        after = expand(before, position, budget)
        model.expect_rules_hold(nodes, after)
        model.expect_only_split(nodes, before, position, budget, after)
        model.expect_best_expansion(nodes, before, position, after)
      }
    }
  }
}

test "the best expansion is found in trees of dozens of nodes" (seed: Int, size: Dozens) {
  nodes = draw(seed, size, each(Shape.all), each(Weights.all))
  var summary = best_summary(Tree.new(nodes), size / 5)
  for budget in [size / 4, size / 2, size - 3] {
    bits = reference.best_after_splitting(nodes, summary.boxes.map(box => box.members()), budget)
    summary = expand(summary, 0, budget)
    expect (summary.entropy() - bits).abs() < 1e-12
  }
}
