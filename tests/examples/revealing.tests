// Worked examples of `reveal_node`.

import summary_tree { RevealError, Summary, best_summary, best_zoom, expand, fold, reveal_node }
import /helpers { root_with_leaves, tree_of }
import ./common { chart, overview, parents, spending, tied }

test "revealing a lumped node takes it out of its group, and doing it again changes nothing" {
  (revealed, position) = reveal_node(overview(), 3)
  expect chart(revealed) == "opened 0 (0), 1 (40), 2 (30), 3 (20), others [4, 5] (10)"
  expect position == 3
  expect reveal_node(revealed, 3) == (revealed, 3)
}

test "revealing a node in a folded branch opens it, and lumps the lighter siblings" {
  (revealed, position) = reveal_node(overview(), 6)
  expect chart(revealed)
    == "opened 0 (0), opened 1 (4), 2 (30), others [3, 4, 5] (30), 6 (20), others [7, 8] (16)"
  expect position == 4
  expect fold(revealed, 1) == overview()
}

test "a sibling that a reveal leaves alone gets a box too" {
  (revealed, position) = reveal_node(overview(), 9)
  expect chart(revealed)
    == "opened 0 (0), 1 (40), 2 (30), opened 3 (0), others [4, 5] (10), 9 (11), 10 (9)"
  expect position == 5
}

test "revealing a node that has a box changes nothing, whether it's folded or opened" {
  id = each(0, 1, 2)
  expect reveal_node(overview(), id) == (overview(), id)
}

test "a reveal opens each branch on the way down" {
  (revealed, position) = reveal_node(best_summary(spending(), 1), 6)
  expect chart(revealed)
    == "opened 0 (0), opened 1 (4), others [2, 3, 4, 5] (60), 6 (20), others [7, 8] (16)"
  expect position == 3
}

// Reveals one of a root's leaves, which have these weights and the ids from 1 up.
fn chart_revealing(weights: [Int], id: Int) -> Text {
  chart(reveal_node(best_summary(root_with_leaves(weights), 1), id).0)
}

test "heavier siblings come out with a revealed node" {
  expect chart_revealing([1, 2, 3, 4, 5], 3)
    == "opened 0 (0), 5 (5), 4 (4), 3 (3), others [2, 1] (3)"
}

test "the siblings that tie with a revealed node stay lumped, unless one would be left alone" {
  expect chart_revealing([5, 5, 5, 1], 1) == "opened 0 (0), 1 (5), others [2, 3, 4] (11)"
  expect chart_revealing([5, 5, 5, 1], 2) == "opened 0 (0), 2 (5), others [1, 3, 4] (11)"
  expect chart_revealing([5, 5, 5, 1], 3) == "opened 0 (0), 3 (5), others [1, 2, 4] (11)"
  expect chart_revealing([9, 5, 5, 5], 4) == "opened 0 (0), 1 (9), 4 (5), others [2, 3] (10)"
  expect chart_revealing([9, 5, 5], 3) == "opened 0 (0), 1 (9), 2 (5), 3 (5)"
}

test "revealing one of 5,000 equal leaves adds one box, and so does revealing another" {
  weight = each(1, 0)
  summary = best_summary(root_with_leaves(List.filled(5000, weight)), 20)
  expect summary.boxes[18].contents == :folded(18)

  (first, position) = reveal_node(summary, 5000)
  expect first.boxes.size == 21 and position == 19
  expect first.boxes[20].weight == 4981 * weight
  expect first.boxes[20].contents is :others(others)
    and others.siblings() == List.filled_by(4981, at => 19 + at)

  (second, second_position) = reveal_node(first, 2500)
  expect second.boxes.size == 22 and second_position == 19
  expect second.boxes[20].contents == :folded(5000)
  expect second.boxes[21].contents is :others(rest) and rest.count == 4980
}

// Nodes 2 to 5 tie.
fn four_ties() -> Summary {
  rows: List<(Int?, Int)> = [
    (none, 0),
    (0, 9),
    (0, 5),
    (0, 5),
    (0, 5),
    (0, 0),
    (0, 2),
    (5, 3),
    (5, 2),
  ]
  best_summary(tree_of(rows), 2)
}

test "reveals among siblings that tie give the same summary in either order" {
  (first, position) = reveal_node(four_ties(), 8)
  expect chart(first) == "opened 0 (0), 1 (9), opened 5 (0), others [2, 3, 4, 6] (17), 7 (3), 8 (2)"
  expect position == 5

  (second, second_position) = reveal_node(first, 3)
  expect chart(second)
    == "opened 0 (0), 1 (9), 3 (5), opened 5 (0), others [2, 4, 6] (12), 7 (3), 8 (2)"
  expect second_position == 2
  expect reveal_node(reveal_node(four_ties(), 3).0, 8).0 == second
}

test "the group that reveals leave can be zoomed, expanded and revealed from" {
  (summary, _) = reveal_node(reveal_node(four_ties(), 8).0, 3)
  zoomed = best_zoom(summary.boxes[4], 9)
  expect chart(zoomed) == "2 (5), 4 (5), 6 (2)"
  for id in [3, 5] {
    expect reveal_node(zoomed, id) fails RevealError.outside_part(id)
  }

  (eight, _) = reveal_node(summary, 4)
  expect chart(eight)
    == "opened 0 (0), 1 (9), 3 (5), 4 (5), opened 5 (0), others [2, 6] (7), 7 (3), 8 (2)"

  (nine, _) = reveal_node(eight, 2)
  expect chart(nine)
    == "opened 0 (0), 1 (9), 2 (5), 3 (5), 4 (5), opened 5 (0), 6 (2), 7 (3), 8 (2)"
  expect nine == expand(summary, 4, 9)
}

test "a revealed node takes its usual place among the shown siblings that it ties with" {
  (revealed, position) = reveal_node(tied(), 1)
  expect chart(revealed) == "opened 0 (0), 1 (10), opened 2 (5), 3 (0), 4 (5)"
  expect position == 1
}

test "a reveal keeps a zoomed summary's part on show, and refuses a node outside it" {
  zoomed = best_zoom(overview().boxes[3], 1)
  (revealed, position) = reveal_node(zoomed, 9)
  expect chart(revealed) == "opened 3 (0), others [4, 5] (10), 9 (11), 10 (9)"
  expect parents(revealed) == [none, none, 0, 0]
  expect position == 2

  summary = each(zoomed, revealed)
  for id in [0, 1, 6] {
    expect reveal_node(summary, id) fails RevealError.outside_part(id)
  }

  for id in [11, -1] {
    expect reveal_node(summary, id) fails RevealError.unknown_node(id)
  }
}

test "a sibling that ties with a zoomed group, but isn't in it, can't be revealed there" {
  id = each(2, 4)
  expect reveal_node(best_zoom(tied().boxes[2], 1), id) fails RevealError.outside_part(id)
}

test "an id that the tree doesn't have is refused" {
  id = each(11, -1, Int.min_value(), Int.max_value())
  expect reveal_node(overview(), id) fails RevealError.unknown_node(id)
}

test "equal summaries refuse a node for different reasons, if only one's tree has it" {
  first = best_zoom(best_summary(root_with_leaves([2, 1]), 2).boxes[1], 2)
  second = best_zoom(best_summary(root_with_leaves([2, 1, 9]), 3).boxes[2], 2)
  expect first == second and chart(first) == "1 (2), 2 (1)"
  expect reveal_node(first, 3) fails RevealError.unknown_node(3)
  expect reveal_node(second, 3) fails RevealError.outside_part(3)
}

test "each refusal to reveal says what's wrong" {
  expect "{RevealError.unknown_node(11)}" == "the tree has no node 11"
  expect "{RevealError.outside_part(6)}" == "node 6 is outside the part of the tree that's on show"
}
