import random
import ./helpers {
  Shape, Sprouts, Weights, draw, grow, grow_each_way, grow_lopsided, grow_near_ties, reweigh,
  root_with_leaves, tree_of,
}
import ./model
import ./test/reference

// Lists the nodes in each box.
fn groups(summary: Summary) -> List<List<Int>> { summary.boxes.map(box => box.members().sorted()) }

test "there's a summary of each size, with the lightest children lumped" {
  tree = root_with_leaves([1, 8, 2, 4])
  expect summarize(tree, 4).map(summary => groups(summary))
    == [[[0, 1, 2, 3, 4]], [[0], [1, 2, 3, 4]], [[0], [2], [1, 3, 4]], [[0], [2], [4], [1, 3]]]
}

test "the summaries stop when every node has its own box" {
  tree = tree_of([(none, 1), (0, 1), (1, 1)])
  summaries_found = summarize(tree, each(3, 4, Int.max_value()))
  expect summaries_found.map(summary => summary.boxes.size) == [1, 2, 3]
  expect groups(best_summary(tree, Int.max_value())) == [[0], [1], [2]]
}

test "a lone node is its own summary" {
  tree = tree_of([(none, 5)])
  expect summarize(tree, 20).map(summary => summary.boxes) is [[box]]
    and box.parent is none
    and box.weight == 5
    and box.contents == :folded(0)
}

test "a lighter branch is opened if it divides more evenly" {
  tree = tree_of([(none, 0), (0, 99), (0, 30), (1, 1), (2, 30)])
  expect groups(best_summary(tree, 4)) == [[0], [1, 3], [2], [4]]
}

test "a larger summary may fold a branch that a smaller one opened" {
  // Node 1 gains nothing from its first spare box, and a lot from its second.
  tree = tree_of([(none, 0), (0, 0), (0, 5), (1, 50), (1, 50), (2, 5)])
  expect groups(best_summary(tree, 4)) == [[0], [1, 3, 4], [2], [5]]
  expect groups(best_summary(tree, 5)) == [[0], [1], [2, 5], [3], [4]]
}

test "a tree with no weight still has a summary of each size" {
  tree = tree_of([(none, 0), (0, 0), (0, 0), (0, 0), (1, 0)])
  expect summarize(tree, 5).map(summary => (summary.boxes.size, summary.entropy()))
    == [(1, 0.0), (2, 0.0), (3, 0.0), (4, 0.0), (5, 0.0)]
}

test "weights that a float can't tell apart stay exact, and in order" {
  large = 1 << 61
  tree = root_with_leaves([large, large + 2, large + 1], root_weight: 1)
  expect best_summary(tree, 3).boxes.map(box => box.weight) == [1, large + 2, 2 * large + 1]
}

test "siblings that differ by less than a float can show don't tie" {
  // Node 2 is the one worth opening, but it's lighter than node 1, so it can't be shown first.
  tree = tree_of([(none, 0), (0, (1 << 60) + 1), (0, 1 << 59), (0, 1), (2, 1 << 59)])
  expect groups(best_summary(tree, 4)) == [[0], [1], [2, 4], [3]]
}

test "a box isn't wasted on an empty node because other branches are far heavier" {
  // Opening node 3 gains nothing, and opening node 4 halves it.
  heavy = each(100, 1_000_000_000_000_000_000)
  tree = tree_of([(none, 0), (0, heavy), (0, heavy), (0, 21), (0, 10), (3, 0), (4, 10)])
  expect groups(best_summary(tree, 6)) == [[0], [1], [2], [3, 5], [4], [6]]
}

test "beside a huge weight, the better of two branches is opened, though they gain alike to 12 digits" {
  root = each(9_000_000_000_000_000_000, 1_000_000_000_000_000_000)
  leaves: List<(Int?, Int)> = [(1, 301), (1, 289), (1, 38), (2, 199), (2, 189), (2, 124)]
  summary = best_summary(tree_of([(none, root), (0, 0), (0, 0)] + leaves), 6)
  expect groups(summary) == [[0], [1, 3, 4, 5], [2], [6], [7], [8]]
  expect summary.boxes.map(box => box.weight) == [root, 628, 0, 199, 189, 124]
}

// A root with two chains of seven nodes that weigh nothing, from nodes 1 and 8. They end in leaves
// of these weights.
fn two_chains(root: Int, first: [Int], second: [Int]) -> Tree {
  chains = List.filled_by(14, at => (some(if at % 7 == 0 { 0 } else { at }), 0))
  leaves = first.map(weight => (some(7), weight)) + second.map(weight => (some(14), weight))
  tree_of([(none, root)] + chains + leaves)
}

test "beside a huge weight, the better of two long branches is opened" {
  (first, second) = ([32, 18, 6, 4, 4, 3, 2, 1, 1], [33, 7, 7, 7, 5, 5, 2, 1, 1])
  summary = best_summary(two_chains(9_000_000_000_000_000_000, first, second), 18)
  expect summary.boxes[1].weight == 71
  expect summary.boxes.map(box => box.contents)
    == [Contents.opened(0), :folded(1)]
      + List.filled_by(7, at => Contents.opened(8 + at))
      + List.filled_by(9, at => Contents.folded(24 + at))
}

type Hundreds = Int where 100 <= it <= 700

// Generated trees don't come close to a tie. These two sets of numbers have the same sum, and so do
// their powers up to the fifth, so their gains are alike to between 9 and 14 digits.
test "of two branches that nearly tie, the better is opened whatever the total is" (
  base: Hundreds,
  is_swapped: Bool,
) {
  var first = [0, 5, 6, 16, 17, 22].map(extra => base + extra)
  var second = [1, 2, 10, 12, 20, 21].map(extra => base + extra)
  if is_swapped { swap(edit first, edit second) }
  worse = if model.exact_gain(first) < model.exact_gain(second) { 1 } else { 8 }
  for shift in [0, 1, 4, 20, 63] {
    tree = two_chains((Int.max_value() - 2 * first.sum()) >> shift, first, second)
    summary = summarize(tree, 15)[14]
    expect summary.boxes.any(box => box.contents == :folded(worse))
    expect best_zoom(summary.boxes[0], 15) == summary
    expect expand(best_summary(tree, 3), 0, 15) == summary
  }
}

test "light nodes are divided in the best way beside heavy ones" (sprouts: Sprouts, seed: Int) {
  nodes = grow_lopsided(sprouts, each(4, 100, 65_535), seed)
  model.expect_exactly_best(nodes, summarize(Tree.new(nodes), nodes.size))
}

test "the best is found, within the rules, among huge siblings that nearly tie" (sprouts: Sprouts) {
  nodes = grow_near_ties(sprouts)
  found = summarize(Tree.new(nodes), nodes.size)
  model.expect_best(nodes, found)
  for summary in found { model.expect_rules_hold(nodes, summary) }
}

expect Budget.of(0) is none

test "every summary keeps the rules" (sprouts: Sprouts, budget: Budget) {
  nodes = grow(sprouts, each(1, 4, 65_535))
  tree = Tree.new(nodes)
  found = summarize(tree, budget)
  expect found.size == min(budget, nodes.size)
  for at, summary in found {
    expect summary.boxes.size == at + 1
    model.expect_rules_hold(nodes, summary)
  }

  expect best_summary(tree, budget) == found[found.size - 1]
}

test "two trees' summaries list their own nodes, and are equal just if they're alike" (
  sprouts: Sprouts,
  seed: Int,
) {
  planned = grow(sprouts, 4)
  spent = reweigh(planned, seed)
  (plans, actuals) = (summarize(Tree.new(planned), 10), summarize(Tree.new(spent), 10))
  for actual in actuals { model.expect_rules_hold(spent, actual) }
  for plan in plans {
    model.expect_rules_hold(planned, plan)
    for actual in actuals { model.expect_equal_just_if_alike(plan, actual) }
  }
}

test "no allowed summary has more entropy" (sprouts: Sprouts) {
  nodes = grow(sprouts, each(1, 4, 65_535))
  tree = Tree.new(nodes)
  for budget in 1..=nodes.size { model.expect_best(nodes, summarize(tree, budget)) }
}

test "of two siblings that tie, the one that's worth opening is shown, whichever comes first" {
  // Nodes 1 and 2 both weigh 100. Only one of them has a child.
  (plain, rich) = each((1, 2), (2, 1))
  var rows: List<(Int?, Int)> = [(none, 0), (0, 100), (0, 100), (0, 1), (rich, 50)]
  rows[rich] = (0, 50)
  tree = tree_of(rows)
  expect groups(best_summary(tree, 4)) == [[0], [rich], [plain, 3], [4]]
}

test "a group lists the right siblings when one that ties with its heaviest is opened" {
  summary = best_summary(tree_of([(none, 0), (0, 10), (0, 5), (0, 0), (2, 5)]), 4)
  expect summary.boxes.map(box => box.weight) == [0, 5, 10, 5]
  expect summary.boxes.map(box => box.contents)
      is [:opened(0), :opened(2), :others(others), :folded(4)]
    and others.siblings() == [1, 3]
  expect summary.entropy() == 1.5
}

test "of a thousand siblings that tie, the last is shown if it's the one that's worth opening" {
  // Node 1000 is half its own weight and half its child's, and any other can be lumped with 1002.
  tree = tree_of([(none, 0)] + List.filled(999, (some(0), 100)) + [(0, 50), (1000, 50), (0, 1)])
  found = groups(best_summary(tree, 1002))
  expect found.has([1000]) and found.has([1001])
  expect found[..1000].map(ids => ids[0]).is_sorted()
}

// Ways for a branch to weigh 12: its own weight, and then its children's.
const twelves: List<List<Int>> = [[12], [6, 6], [0, 6, 6], [4, 4, 4]]

// A root with a branch of each of these shapes, and one of five sets of other children.
fn tied_family(shapes: [Int], extra: Int) -> List<Node> {
  tied = shapes.map(shape => twelves[shape])
  extras: [List<List<Int>>; 5] = [[], [[1]], [[1], [2]], [[7, 7], [1]], [[11, 1], [0]]]
  var nodes: List<Node> = [Node { parent: none, weight: 0 }]
  for branch in tied + extras[extra] {
    top = nodes.size
    nodes.push(Node { parent: 0, weight: branch[0] })
    for weight in branch[1..] { nodes.push(Node { parent: top, weight }) }
  }

  nodes
}

// Generated trees seldom have ties among branches that can be opened.
test "the best is found among up to four siblings that tie, with heavier and lighter ones" {
  nodes = tied_family([each(0..4), each(0..4), each(0..4)], each(0..5))
  tree = Tree.new(nodes)
  found = summarize(tree, nodes.size)
  model.expect_best(nodes, found)
  for at, summary in found {
    model.expect_rules_hold(nodes, summary)
    expect best_summary(tree, at + 1) == summary
  }
}

type Dozens = Int where 20 <= it <= 150

test "the best is found at every size, in trees of dozens of nodes" (seed: Int, size: Dozens) {
  nodes = draw(seed, size, each(Shape.all), each(Weights.all))
  tree = Tree.new(nodes)
  best = reference.best_entropies(nodes, size)
  for budget in [13, 20, nodes.size] { model.expect_entropies(summarize(tree, budget), best) }
}

test "a budget that leaves most of a tree out of reach changes no summary" (seed: Int) {
  nodes = draw(seed, 60, each(Shape.all), each(Weights.all))
  tree = Tree.new(nodes)
  found = summarize(tree, nodes.size)
  for budget in [5, 13, 20, 40] {
    expect summarize(tree, budget) == found[..budget]
    expect best_summary(tree, budget) == found[budget - 1]
  }

  model.expect_rules_hold(nodes, found[19])
}

test "however many siblings tie, they're shown in order of id" (seed: Int) {
  nodes = draw(seed, 100, each(Shape.top_heavy, :two_levels), :tied)
  tree = Tree.new(nodes)
  model.expect_rules_hold(nodes, best_summary(tree, each(50, 100)))
}

type Thousands = Int where 1 <= it <= 5000

// Rounding piles up fastest where the same few weights are repeated.
test "entropy is as accurate for many boxes as for few" (sprouts: Sprouts, size: Thousands) {
  weights = each(grow(sprouts, 4), grow_near_ties(sprouts)).map(node => node.weight / size + 1)
  tree = root_with_leaves(List.filled_by(size, at => weights[at % weights.size]))
  summary = best_summary(tree, tree.nodes.size)
  expect (summary.entropy() - model.exact_entropy(summary.boxes.map(box => box.weight))).abs()
    < 1e-14
}

// A box for each branch and each group that any summary of the tree has.
fn parts_of(nodes: [Node]) -> List<SummaryBox> {
  var parts = Map<List<Int>, SummaryBox>()
  for summary in summarize(Tree.new(nodes), nodes.size) {
    for box in summary.boxes { parts[model.tops_of(box)] = box }
  }

  parts.values()
}

test "a zoom gives the best summaries of just its box's part" (sprouts: Sprouts, budget: Budget) {
  nodes = grow_each_way(sprouts)
  for box in parts_of(nodes) {
    found = zoom(box, budget)
    model.expect_zoomed(nodes, box, budget, found)
    for at, summary in found { expect best_zoom(box, at + 1) == summary }
  }
}

test "a zoom divides light nodes in the best way beside heavy ones" (sprouts: Sprouts, seed: Int) {
  nodes = grow_lopsided(sprouts, each(4, 65_535), seed)
  for box in parts_of(nodes) {
    model.expect_exactly_best_in(nodes, model.tops_of(box), zoom(box, nodes.size))
  }
}

test "zooming on the root is summarizing the tree" (sprouts: Sprouts, budget: Budget) {
  tree = Tree.new(grow(sprouts, 4))
  expect zoom(best_summary(tree, each(1, 3)).boxes[0], budget) == summarize(tree, budget)
}

fn checked_reveal(nodes: [Node], part: [Int], before: Summary, id: Int) -> Summary {
  (after, position) = reveal_node(before, id)
  model.expect_rules_hold_in(nodes, part, after)
  model.expect_revealed(nodes, before, id, after, position)
  after
}

test "each node of a part is revealed with the fewest boxes, and any other is refused" (
  sprouts: Sprouts,
  budget: Budget,
) {
  nodes = grow_each_way(sprouts)
  for box in parts_of(nodes) {
    part = model.tops_of(box)
    before = best_zoom(box, 1 + budget % 5)
    for id in 0..nodes.size {
      if model.nodes_in(nodes, part).has(id) {
        model.expect_fewest_boxes(nodes, part, before, id, checked_reveal(nodes, part, before, id))
      } else {
        expect reveal_node(before, id) fails :outside_part(id)
      }
    }
  }
}

// Any numbers make a click, since the position is only used to choose among the boxes or the nodes.
type Action = zoom | expand | fold | reveal_node
data Click { action: Action, position: u8, boxes: u8 }
type Clicks = List<Click> where it.size <= 8

test "any series of clicks agrees with the model" (sprouts: Sprouts, clicks: Clicks) {
  nodes = grow_each_way(sprouts)
  var summary = best_summary(Tree.new(nodes), each(3, 6))
  var part = model.tops_of(summary.boxes[0])
  for click in clicks {
    before = summary
    position = Int(click.position) % before.boxes.size
    match click.action {
      :zoom => {
        budget = 1 + Int(click.boxes) % 8
        box = before.boxes[position]
        model.expect_zoomed(nodes, box, budget, zoom(box, budget))
        summary = best_zoom(box, budget)
        part = model.tops_of(box)
      }
      :expand => {
        budget = before.boxes.size + Int(click.boxes) % 6
        summary = expand(before, position, budget)
        model.expect_only_split(nodes, before, position, budget, summary)
        model.expect_best_expansion(nodes, before, position, summary)
      }
      :fold => {
        summary = fold(before, position)
        model.expect_folded(nodes, before, position, summary)
      }
      :reveal_node => {
        ids = model.nodes_in(nodes, part)
        id = ids[Int(click.position) % ids.size]
        summary = checked_reveal(nodes, part, before, id)
        model.expect_fewest_boxes(nodes, part, before, id, summary)
      }
    }

    model.expect_rules_hold_in(nodes, part, summary)
    model.expect_equal_just_if_alike(before, summary)
  }
}

test "an expansion divides light nodes in the best way beside heavy ones" (
  sprouts: Sprouts,
  seed: Int,
) {
  nodes = grow_lopsided(sprouts, each(4, 65_535), seed)
  for before in summarize(Tree.new(nodes), nodes.size) {
    for extra in 1..=3 {
      model.expect_exactly_best_expansion(
        nodes,
        before,
        0,
        expand(before, 0, before.boxes.size + extra),
      )
    }
  }
}

test "the best is found when a group of siblings that tie is zoomed or expanded" {
  nodes = tied_family([each(0..3), each(0..3), each(0..3)], each(0..5))
  for before in summarize(Tree.new(nodes), 7) {
    for position, box in before.boxes {
      if position > 0 and box.contents is not :others(_) { continue }
      model.expect_zoomed(nodes, box, 8, zoom(box, 8))
      for budget in before.boxes.size + 1..=before.boxes.size + 3 {
        after = expand(before, position, budget)
        model.expect_rules_hold(nodes, after)
        model.expect_only_split(nodes, before, position, budget, after)
        model.expect_best_expansion(nodes, before, position, after)
      }
    }
  }
}

test "siblings that tie can be revealed in any order, and the rest expanded in the best way" {
  nodes = tied_family([each(0..3), 1, 2], each(0..5))
  first = checked_reveal(nodes, [0], best_summary(Tree.new(nodes), each(1, 4)), each(0..nodes.size))
  for id in 0..nodes.size {
    second = checked_reveal(nodes, [0], first, id)
    model.expect_fewest_boxes(nodes, [0], first, id, second)
    model.expect_best_expansion(nodes, second, 0, expand(second, 0, second.boxes.size + 1))
  }
}

type Family = List<u8> where 2 <= it.size <= 9

// Generated trees seldom have many siblings that tie.
test "any series of reveals and zooms among ties adds the fewest boxes" (
  family: Family,
  seed: Int,
) {
  var rng = random.new(seed)
  levels = each(1, 2, 3)
  tree = root_with_leaves(family.map(weight => Int(weight) % levels))
  nodes = tree.nodes.value
  var summary = best_summary(tree, 1), part: List<Int> = [0]
  while summary.boxes.size < model.nodes_in(nodes, part).size {
    before = summary
    group = before.boxes[before.boxes.size - 1]
    if rng.below(3) == 0 {
      model.expect_zoomed(nodes, group, 9, zoom(group, 9))
      summary = best_zoom(group, 1 + rng.below(2))
      part = model.tops_of(group)
    } else {
      id = group.members()[rng.below(group.members().size)]
      summary = checked_reveal(nodes, part, before, id)
      model.expect_fewest_boxes(nodes, part, before, id, summary)
    }

    model.expect_equal_just_if_alike(before, summary)
  }
}

test "the rules hold through a long series of clicks on a tree of dozens of nodes" (seed: Int) {
  var rng = random.new(seed)
  nodes = draw(seed, 40, Shape.all[rng.below(4)], Weights.all[rng.below(4)])
  var summary = best_summary(Tree.new(nodes), 10), part: List<Int> = [0]
  for step in 1..=24 {
    before = summary
    position = rng.below(before.boxes.size)
    if step % 12 == 0 {
      summary = best_zoom(before.boxes[position], 4)
      part = model.tops_of(before.boxes[position])
    } else if step % 3 == 0 {
      summary = fold(before, position)
      model.expect_folded(nodes, before, position, summary)
    } else {
      budget = before.boxes.size + rng.below(6)
      summary = expand(before, position, budget)
      model.expect_only_split(nodes, before, position, budget, summary)
    }

    model.expect_rules_hold_in(nodes, part, summary)
    ids = model.nodes_in(nodes, part)
    if step % 4 == 0 {
      summary = checked_reveal(nodes, part, summary, ids[rng.below(ids.size)])
    }
  }
}

test "the best expansion is found in trees of dozens of nodes" (seed: Int, size: Dozens) {
  nodes = draw(seed, size, each(Shape.all), each(Weights.all))
  var summary = best_summary(Tree.new(nodes), size / 5)
  for budget in [size / 4, size / 2, size - 3] {
    bits = reference.best_after_splitting(nodes, groups(summary), budget)
    summary = expand(summary, 0, budget)
    expect (summary.entropy() - bits).abs() < 1e-12
  }
}

test "the best zoom and expansion are found in a group that many reveals have left" (seed: Int) {
  var rng = random.new(seed)
  nodes = draw(seed, 70, :two_levels, :tied)
  tree = Tree.new(nodes)
  var summary = best_summary(tree, 2)
  for _ in 0..4 {
    :others(others) = summary.boxes[summary.boxes.size - 1].contents else return
    ties = others.siblings().chunks_by(id => tree.branch_weights[id])[0]
    (summary, _) = reveal_node(summary, ties[rng.below(ties.size)])
  }

  position = summary.boxes.size - 1
  group = summary.boxes[position]
  model.expect_entropies(zoom(group, 12), reference.best_entropies_of(nodes, group.members(), 12))
  budget = summary.boxes.size + 1 + rng.below(12)
  model.expect_only_split(nodes, summary, position, budget, expand(summary, position, budget))

  expanded = expand(summary, 0, budget)
  model.expect_rules_hold(nodes, expanded)
  bits = reference.best_after_splitting(nodes, groups(summary), budget)
  expect (expanded.entropy() - bits).abs() < 1e-12
}
