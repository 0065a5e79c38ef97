// Worked examples of `summarize` and `best_summary`.

import summary_tree { Budget, Contents, Summary, best_summary, summarize }
import /helpers { root_with_leaves, tree_of, two_chains }

// Lists the nodes in each box.
fn groups(summary: Summary) -> List<List<Int>> { summary.boxes.map(box => box.members().sorted()) }

test "there's a summary of each size, with the lightest children lumped" {
  tree = root_with_leaves([1, 8, 2, 4])
  expect summarize(tree, 4).map(summary => groups(summary))
    == [[[0, 1, 2, 3, 4]], [[0], [1, 2, 3, 4]], [[0], [2], [1, 3, 4]], [[0], [2], [4], [1, 3]]]
}

test "the summaries stop when every node has its own box" {
  tree = tree_of([(none, 1), (0, 1), (1, 1)])
  found = summarize(tree, each(3, 4, Int.max_value()))
  expect found.map(summary => summary.boxes.size) == [1, 2, 3]
  expect groups(best_summary(tree, Int.max_value())) == [[0], [1], [2]]
}

test "a lone node is its own summary" {
  tree = tree_of([(none, 5)])
  expect summarize(tree, 20).map(summary => summary.boxes) is [[box]]
    and box.parent is none
    and box.weight == 5
    and box.contents == :folded(0)
}

test "a lighter branch is opened if it divides more evenly" {
  tree = tree_of([(none, 0), (0, 99), (0, 30), (1, 1), (2, 30)])
  expect groups(best_summary(tree, 4)) == [[0], [1, 3], [2], [4]]
}

test "a larger summary may fold a branch that a smaller one opened" {
  // Node 1 gains nothing from its first spare box, and a lot from its second.
  tree = tree_of([(none, 0), (0, 0), (0, 5), (1, 50), (1, 50), (2, 5)])
  expect groups(best_summary(tree, 4)) == [[0], [1, 3, 4], [2], [5]]
  expect groups(best_summary(tree, 5)) == [[0], [1], [2, 5], [3], [4]]
}

test "a tree with no weight still has a summary of each size" {
  tree = tree_of([(none, 0), (0, 0), (0, 0), (0, 0), (1, 0)])
  expect summarize(tree, 5).map(summary => (summary.boxes.size, summary.entropy()))
    == [(1, 0.0), (2, 0.0), (3, 0.0), (4, 0.0), (5, 0.0)]
}

test "weights that a float can't tell apart stay exact, and in order" {
  large = 1 << 61
  tree = root_with_leaves([large, large + 2, large + 1], root_weight: 1)
  expect best_summary(tree, 3).boxes.map(box => box.weight) == [1, large + 2, 2 * large + 1]
}

test "siblings that differ by less than a float can show don't tie" {
  // Node 2 is the one worth opening, but it's lighter than node 1, so it can't be shown first.
  tree = tree_of([(none, 0), (0, (1 << 60) + 1), (0, 1 << 59), (0, 1), (2, 1 << 59)])
  expect groups(best_summary(tree, 4)) == [[0], [1], [2, 4], [3]]
}

test "a box isn't wasted on an empty node because other branches are far heavier" {
  // Opening node 3 gains nothing, and opening node 4 halves it.
  heavy = each(100, 1_000_000_000_000_000_000)
  tree = tree_of([(none, 0), (0, heavy), (0, heavy), (0, 21), (0, 10), (3, 0), (4, 10)])
  expect groups(best_summary(tree, 6)) == [[0], [1], [2], [3, 5], [4], [6]]
}

test "beside a huge weight, the better of two branches is opened, though they gain alike to 12 digits" {
  root = each(9_000_000_000_000_000_000, 1_000_000_000_000_000_000)
  leaves: List<(Int?, Int)> = [(1, 301), (1, 289), (1, 38), (2, 199), (2, 189), (2, 124)]
  summary = best_summary(tree_of([(none, root), (0, 0), (0, 0)] + leaves), 6)
  expect groups(summary) == [[0], [1, 3, 4, 5], [2], [6], [7], [8]]
  expect summary.boxes.map(box => box.weight) == [root, 628, 0, 199, 189, 124]
}

test "beside a huge weight, the better of two long branches is opened" {
  (first, second) = ([32, 18, 6, 4, 4, 3, 2, 1, 1], [33, 7, 7, 7, 5, 5, 2, 1, 1])
  summary = best_summary(two_chains(9_000_000_000_000_000_000, first, second), 18)
  expect summary.boxes[1].weight == 71
  expect summary.boxes.map(box => box.contents)
    == [Contents.opened(0), :folded(1)]
      + List.filled_by(7, at => Contents.opened(8 + at))
      + List.filled_by(9, at => Contents.folded(24 + at))
}

expect Budget.of(0) is none

test "of two siblings that tie, the one that's worth opening is shown, whichever comes first" {
  // Nodes 1 and 2 both weigh 100. Only one of them has a child.
  (plain, rich) = each((1, 2), (2, 1))
  var rows: List<(Int?, Int)> = [(none, 0), (0, 100), (0, 100), (0, 1), (rich, 50)]
  rows[rich] = (0, 50)
  tree = tree_of(rows)
  expect groups(best_summary(tree, 4)) == [[0], [rich], [plain, 3], [4]]
}

test "a group lists the right siblings when one that ties with its heaviest is opened" {
  summary = best_summary(tree_of([(none, 0), (0, 10), (0, 5), (0, 0), (2, 5)]), 4)
  expect summary.boxes.map(box => box.weight) == [0, 5, 10, 5]
  expect summary.boxes.map(box => box.contents)
      is [:opened(0), :opened(2), :others(others), :folded(4)]
    and others.siblings() == [1, 3]
  expect summary.entropy() == 1.5
}

test "of a thousand siblings that tie, the last is shown if it's the one that's worth opening" {
  // Node 1000 is half its own weight and half its child's, and any other can be lumped with 1002.
  tree = tree_of([(none, 0)] + List.filled(999, (some(0), 100)) + [(0, 50), (1000, 50), (0, 1)])
  found = groups(best_summary(tree, 1002))
  expect found.has([1000]) and found.has([1001])
  expect found[..1000].map(ids => ids[0]).is_sorted()
}
