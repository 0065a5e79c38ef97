// Series of zooms, expansions, folds and reveals, on generated trees.

import random
import summary_tree { Tree, best_summary, best_zoom, expand, fold, reveal_node, zoom }
import /helpers { Shape, Sprouts, Weights, draw, grow_each_way, root_with_leaves }
import /model
import /test/reference
import ./common { checked_reveal }

// Any numbers make a click, since the position is only used to choose among the boxes or the nodes.
type Action = zoom | expand | fold | reveal_node
data Click { action: Action, position: u8, boxes: u8 }
type Clicks = List<Click> where it.size <= 8

test "any series of clicks agrees with the model" (sprouts: Sprouts, clicks: Clicks) {
  nodes = grow_each_way(sprouts)
  var summary = best_summary(Tree.new(nodes), each(3, 6))
  var part = model.tops_of(summary.boxes[0])
  for click in clicks {
    before = summary
    position = Int(click.position) % before.boxes.size
    match click.action {
      :zoom => {
        budget = 1 + Int(click.boxes) % 8
        box = before.boxes[position]
        model.expect_zoomed(nodes, box, budget, zoom(box, budget))
        summary = best_zoom(box, budget)
        part = model.tops_of(box)
      }
      :expand => {
        budget = before.boxes.size + Int(click.boxes) % 6
        summary = expand(before, position, budget)
        model.expect_only_split(nodes, before, position, budget, summary)
        model.expect_best_expansion(nodes, before, position, summary)
      }
      :fold => {
        summary = fold(before, position)
        model.expect_folded(nodes, before, position, summary)
      }
      :reveal_node => {
        ids = model.nodes_in(nodes, part)
        id = ids[Int(click.position) % ids.size]
        summary = checked_reveal(nodes, part, before, id)
        model.expect_fewest_boxes(nodes, part, before, id, summary)
      }
    }

    model.expect_rules_hold_in(nodes, part, summary)
    model.expect_equal_just_if_alike(before, summary)
  }
}

type Family = List<u8> where 2 <= it.size <= 9

// Generated trees seldom have many siblings that tie.
test "any series of reveals and zooms among ties adds the fewest boxes" (
  family: Family,
  seed: Int,
) {
  var rng = random.new(seed)
  levels = each(1, 2, 3)
  tree = root_with_leaves(family.map(weight => Int(weight) % levels))
  nodes = tree.nodes.value
  var summary = best_summary(tree, 1), part: List<Int> = [0]
  while summary.boxes.size < model.nodes_in(nodes, part).size {
    before = summary
    group = before.boxes[before.boxes.size - 1]
    if rng.below(3) == 0 {
      model.expect_zoomed(nodes, group, 9, zoom(group, 9))
      summary = best_zoom(group, 1 + rng.below(2))
      part = model.tops_of(group)
    } else {
      id = group.members()[rng.below(group.members().size)]
      summary = checked_reveal(nodes, part, before, id)
      model.expect_fewest_boxes(nodes, part, before, id, summary)
    }

    model.expect_equal_just_if_alike(before, summary)
  }
}

test "the rules hold through a long series of clicks on a tree of dozens of nodes" (seed: Int) {
  var rng = random.new(seed)
  nodes = draw(seed, 40, Shape.all[rng.below(4)], Weights.all[rng.below(4)])
  var summary = best_summary(Tree.new(nodes), 10), part: List<Int> = [0]
  for step in 1..=24 {
    before = summary
    position = rng.below(before.boxes.size)
    if step % 12 == 0 {
      summary = best_zoom(before.boxes[position], 4)
      part = model.tops_of(before.boxes[position])
    } else if step % 3 == 0 {
      summary = fold(before, position)
      model.expect_folded(nodes, before, position, summary)
    } else {
      budget = before.boxes.size + rng.below(6)
      summary = expand(before, position, budget)
      model.expect_only_split(nodes, before, position, budget, summary)
    }

    model.expect_rules_hold_in(nodes, part, summary)
    ids = model.nodes_in(nodes, part)
    if step % 4 == 0 {
      summary = checked_reveal(nodes, part, summary, ids[rng.below(ids.size)])
    }
  }
}

test "the best zoom and expansion are found in a group that many reveals have left" (seed: Int) {
  var rng = random.new(seed)
  nodes = draw(seed, 70, :two_levels, :tied)
  tree = Tree.new(nodes)
  var summary = best_summary(tree, 2)
  for _ in 0..4 {
    :others(others) = summary.boxes[summary.boxes.size - 1].contents else return
    ties = others.siblings().chunks_by(id => tree.branch_weights[id])[0]
    (summary, _) = reveal_node(summary, ties[rng.below(ties.size)])
  }

  position = summary.boxes.size - 1
  group = summary.boxes[position]
  model.expect_entropies(zoom(group, 12), reference.best_entropies_of(nodes, group.members(), 12))
  budget = summary.boxes.size + 1 + rng.below(12)
  model.expect_only_split(nodes, summary, position, budget, expand(summary, position, budget))

  expanded = expand(summary, 0, budget)
  model.expect_rules_hold(nodes, expanded)
  bits = reference.best_after_splitting(nodes, summary.boxes.map(box => box.members()), budget)
  expect (expanded.entropy() - bits).abs() < 1e-12
}
