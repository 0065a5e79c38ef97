import ./helpers { root_with_leaves, tree_of }
import ./position_set { PositionSet }

// The root's branches weigh 9 (node 1), 4 (nodes 2 and 3) and 1 (node 4).
fn sample() -> Tree {
  tree_of([(none, 2), (0, 3), (0, 4), (0, 1), (0, 1), (1, 6), (3, 3)])
}

fn cut_up(tree: Tree, opened: [(Int, Opening)]) -> Summary {
  lay_out(tree, Plan { part: Part.branch(tree, tree.root), opened: Map.of_pairs(opened) })
}

fn rows_of(summary: Summary) -> List<(Int?, Int, List<Int>)> {
  summary.boxes.map(box => (box.parent, box.weight, box.members()))
}

fn outline(tree: Tree, opened: [(Int, Opening)]) -> List<(Int?, Int, List<Int>)> {
  rows_of(cut_up(tree, opened))
}

test "with nothing opened, one box holds the whole tree" {
  expect outline(sample(), []) == [(none, 20, [0, 1, 2, 3, 4, 5, 6])]
}

test "an opened node keeps its own weight, and its children follow it" {
  expect outline(sample(), [(0, :all_shown), (3, :all_shown)])
    == [(none, 2, [0]), (0, 9, [1, 5]), (0, 4, [2]), (0, 1, [3]), (0, 1, [4]), (3, 3, [6])]
}

test "the lightest children are lumped with all that's below them" {
  expect outline(sample(), [(0, :lumping(Cut { heaviest: 1, rest: 2 }))])
    == [(none, 2, [0]), (0, 9, [1, 5]), (0, 9, [2, 3, 4, 6])]
}

test "a cut can lump the first of two siblings that tie, and show the second" {
  tree = sample()
  boxes = cut_up(tree, [(0, :lumping(Cut { heaviest: 1, rest: 3 }))]).boxes
  expect boxes[2].contents == :folded(3)
  expect boxes[3].contents is :others(others)
    and others.parent == 0
    and others.count == 2
    and others.siblings() == [2, 4]
}

test "a cut can skip any of the siblings that tie, and so can the part that it's made in" {
  tree = root_with_leaves(List.filled(6, 1))
  group = Cut { heaviest: 0, rest: 1, revealed: PositionSet.new().adding(3, 6) }
  expect outline(tree, [(0, :lumping(group))])
    == [(none, 0, [0]), (0, 1, [4]), (0, 5, [1, 2, 3, 5, 6])]

  var plan = Plan.new(Part { node: 0, scope: :group(group), weight: 5 })
  plan.opened[0] = :lumping(Cut { heaviest: 1, rest: 2, revealed: group.revealed.adding(4, 6) })
  expect rows_of(lay_out(tree, plan)) == [(none, 1, [1]), (none, 1, [5]), (none, 3, [2, 3, 6])]
}

test "a branch is laid out without the rest of its tree" {
  plan = Plan { part: Part.branch(sample(), 3), opened: Map.of_pairs([(3, :all_shown)]) }
  expect rows_of(lay_out(sample(), plan)) == [(none, 1, [3]), (0, 3, [6])]
}

test "a group is laid out without its parent, or a sibling that it skips" {
  var plan = Plan.new(Part { node: 0, scope: :group(Cut { heaviest: 1, rest: 3 }), weight: 5 })
  expect rows_of(lay_out(sample(), plan)) == [(none, 5, [2, 4])]
  plan.opened[0] = :all_shown
  expect rows_of(lay_out(sample(), plan)) == [(none, 4, [2]), (none, 1, [4])]
}

test "a group can be cut again, and the siblings that leave it opened" {
  var plan = Plan.new(Part { node: 0, scope: :group(Cut { heaviest: 1, rest: 2 }), weight: 9 })
  plan.opened[0] = :lumping(Cut { heaviest: 1, rest: 3 })
  plan.opened[3] = :all_shown
  expect rows_of(lay_out(sample(), plan)) == [(none, 1, [3]), (none, 5, [2, 4]), (0, 3, [6])]
}

test "entropy is in bits, and boxes with no weight add none" {
  expect cut_up(root_with_leaves([2, 1, 1]), [(0, :all_shown)]).entropy() == 1.5
  expect cut_up(root_with_leaves([7]), [(0, :all_shown)]).entropy() == 0.0
  expect cut_up(root_with_leaves([0]), [(0, :all_shown)]).entropy() == 0.0
}

test "fifty thousand equal boxes have an entropy of log2(50,000)" {
  tree = root_with_leaves(List.filled(49_999, 1), root_weight: 1)
  expect (cut_up(tree, [(0, :all_shown)]).entropy() - F64(50_000).log2()).abs() < 1e-14
}
