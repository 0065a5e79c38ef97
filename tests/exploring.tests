// Zooming, expanding and folding, as a program that imports the package sees them.

import summary_tree {
  ExploreError, Node, Summary, SummaryBox, Tree, best_summary, best_zoom, expand, fold, zoom,
}

fn tree_of(rows: [(Int?, Int)]) -> Tree {
  Tree.new(rows.map(((parent, weight)) => Node { parent, weight }))
}

fn spending() -> Tree {
  tree_of([
    (none, 0),
    (0, 4),
    (0, 30),
    (0, 0),
    (0, 8),
    (0, 2),
    (1, 20),
    (1, 12),
    (1, 4),
    (3, 11),
    (3, 9),
  ])
}

fn overview() -> Summary { best_summary(spending(), 4) }

// Nodes 1 and 2 tie. The group has node 1, because node 2 is the one worth opening.
fn tied() -> Summary {
  best_summary(tree_of([(none, 0), (0, 10), (0, 5), (0, 0), (2, 5)]), 4)
}

fn label(box: SummaryBox) -> Text {
  match box.contents {
    :opened(id) => "opened {id} ({box.weight})"
    :folded(id) => "{id} ({box.weight})"
    :others(others) => "others {others.siblings()} ({box.weight})"
  }
}

fn chart(summary: Summary) -> Text { summary.boxes.map(label).join(", ") }

fn parents(summary: Summary) -> List<Int?> { summary.boxes.map(box => box.parent) }

expect chart(overview()) == "opened 0 (0), 1 (40), 2 (30), others [3, 4, 5] (30)"

test "zooming on a node summarizes its whole branch, whether it's folded or opened" {
  found = zoom(overview().boxes[1], each(9, Int.max_value()))
  expect found.size == 4
  expect chart(found[2]) == "opened 1 (4), 6 (20), others [7, 8] (16)"
  expect parents(found[2]) == [none, 0, 0]
  expect found[2].entropy().to_fixed(3) == "1.361"
  expect zoom(found[2].boxes[0], 9) == found
}

test "zooming on a group summarizes its siblings' branches, without their parent" {
  found = zoom(overview().boxes[3], 4)
  expect found.map(chart) == [
    "others [3, 4, 5] (30)",
    "3 (20), others [4, 5] (10)",
    "3 (20), 4 (8), 5 (2)",
    "opened 3 (0), others [4, 5] (10), 9 (11), 10 (9)",
  ]
  expect found.map(parents) == [[none], [none, none], [none, none, none], [none, none, 0, 0]]
  expect found[0].boxes[0].contents == overview().boxes[3].contents
  expect found[1].boxes[1].contents is :others(others) and others.parent == 0
  expect found[3].entropy().to_fixed(3) == "1.580"
  expect best_zoom(overview().boxes[3], 4) == found[3]
}

test "zooming on a group leaves out a shown sibling that ties with it" {
  expect chart(tied()) == "opened 0 (0), opened 2 (5), others [1, 3] (10), 4 (5)"
  expect zoom(tied().boxes[2], 9).map(chart) == ["others [1, 3] (10)", "1 (10), 3 (0)"]
}

test "summaries of different parts are equal if their boxes are" {
  first = best_summary(tree_of([(none, 0), (0, 2), (0, 1)]), 2)
  second = best_summary(tree_of([(none, 0), (0, 2), (0, 1), (0, 9)]), 3)
  expect zoom(first.boxes[1], 2) == zoom(second.boxes[2], 2)
}

test "folding an opened box makes one box of its branch" {
  expect fold(best_summary(spending(), 6), 1) == overview()
  expect chart(fold(best_summary(spending(), 11), 0)) == "0 (100)"

  zoomed = zoom(overview().boxes[3], 4)
  expect fold(zoomed[3], 0) == zoomed[1]
}

test "folding regroups nothing else" {
  expect chart(fold(tied(), 1)) == "opened 0 (0), 2 (10), others [1, 3] (10)"
}

test "folding a box that isn't opened changes nothing" {
  expect fold(overview(), each(1, 2, 3)) == overview()
}

test "expanding a group spends all the extra boxes on its siblings" {
  expect chart(expand(overview(), 3, 6)) == "opened 0 (0), 1 (40), 2 (30), 3 (20), 4 (8), 5 (2)"
  expect chart(expand(overview(), 3, 7))
    == "opened 0 (0), 1 (40), 2 (30), opened 3 (0), others [4, 5] (10), 9 (11), 10 (9)"
  expect chart(expand(overview(), 3, each(20, Int.max_value())))
    == "opened 0 (0), 1 (40), 2 (30), opened 3 (0), 4 (8), 5 (2), 9 (11), 10 (9)"
}

test "expanding the root hides nothing, though a fresh summary would" {
  five = best_summary(spending(), 5)
  expect chart(five) == "opened 0 (0), 1 (40), 2 (30), 3 (20), others [4, 5] (10)"

  expanded = expand(five, 0, 6)
  expect chart(expanded)
    == "opened 0 (0), opened 1 (4), 2 (30), 3 (20), others [4, 5] (10), others [6, 7, 8] (36)"
  expect expanded.entropy().to_fixed(3) == "2.034"

  six = best_summary(spending(), 6)
  expect six.entropy().to_fixed(3) == "2.115"
  expect label(six.boxes[3]) == "others [3, 4, 5] (30)"
}

test "a group that has no parent can be expanded" {
  zoomed = zoom(overview().boxes[3], 4)
  expect expand(zoomed[1], 1, 9) == zoomed[2]
}

test "a sibling that leaves a group takes its usual place among those it ties with" {
  expect chart(expand(fold(tied(), 1), 2, 4)) == "opened 0 (0), 1 (10), 2 (10), 3 (0)"
}

test "expanding changes nothing if there's no room, or nothing to split" {
  expect expand(overview(), 3, 4) == overview()
  expect expand(overview(), 2, 9) == overview()
}

test "a position that the summary doesn't have is refused" {
  position = each(4, -1, Int.min_value(), Int.max_value())
  expect fold(overview(), position) fails ExploreError.unknown_position(position)
  expect expand(overview(), position, each(3, 9)) fails ExploreError.unknown_position(position)
}

test "a budget that's less than the summary's size is refused" {
  expect expand(overview(), 3, each(3, 0, Int.min_value())) fails ExploreError.budget_too_small(4)
}

test "each refusal says what's wrong" {
  expect "{ExploreError.unknown_position(4)}" == "the summary has no box at position 4"
  expect "{ExploreError.budget_too_small(4)}"
    == "the budget is less than the summary's size, which is 4"
}
