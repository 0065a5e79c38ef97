// Worked examples of `expand`.

import summary_tree { ExploreError, best_summary, expand, fold, reveal_node, zoom }
import ./common { chart, label, overview, scrambled, spending, tied }

test "expanding a group spends all the extra boxes on its siblings" {
  expect chart(expand(overview(), 3, 6)) == "opened 0 (0), 1 (40), 2 (30), 3 (20), 4 (8), 5 (2)"
  expect chart(expand(overview(), 3, 7))
    == "opened 0 (0), 1 (40), 2 (30), opened 3 (0), others [4, 5] (10), 9 (11), 10 (9)"
  expect chart(expand(overview(), 3, each(20, Int.max_value())))
    == "opened 0 (0), 1 (40), 2 (30), opened 3 (0), 4 (8), 5 (2), 9 (11), 10 (9)"
}

test "expanding the root hides nothing, though a fresh summary would" {
  five = best_summary(spending(), 5)
  expect chart(five) == "opened 0 (0), 1 (40), 2 (30), 3 (20), others [4, 5] (10)"

  expanded = expand(five, 0, 6)
  expect chart(expanded)
    == "opened 0 (0), opened 1 (4), 2 (30), 3 (20), others [4, 5] (10), others [6, 7, 8] (36)"
  expect expanded.entropy().to_fixed(3) == "2.034"

  six = best_summary(spending(), 6)
  expect six.entropy().to_fixed(3) == "2.115"
  expect label(six.boxes[3]) == "others [3, 4, 5] (30)"
}

test "a box outside the chosen part stays folded, though there's budget left" {
  (revealed, _) = reveal_node(best_summary(scrambled(), 1), 0)
  expect chart(expand(revealed, 2, 99))
    == "opened 5 (1), 2 (26), opened 4 (2), 3 (1), 0 (7), 7 (5), 1 (3)"
}

test "a summary that's one box short of everything can be expanded to show it all" {
  seven = best_summary(scrambled(), 7)
  expect chart(seven)
    == "opened 5 (1), opened 2 (20), opened 4 (2), 3 (1), 6 (6), 0 (7), others [7, 1] (8)"
  expect expand(seven, 0, 8) == best_summary(scrambled(), 8)
}

test "a group that has no parent can be expanded" {
  zoomed = zoom(overview().boxes[3], 4)
  expect expand(zoomed[1], 1, 9) == zoomed[2]
}

test "a sibling that leaves a group takes its usual place among those it ties with" {
  expect chart(expand(fold(tied(), 1), 2, 4)) == "opened 0 (0), 1 (10), 2 (10), 3 (0)"
}

test "expanding changes nothing if there's no room, or nothing to split" {
  expect expand(overview(), 3, 4) == overview()
  expect expand(overview(), 2, 9) == overview()
}

test "a position that the summary doesn't have is refused" {
  position = each(4, -1, Int.min_value(), Int.max_value())
  expect expand(overview(), position, each(3, 9)) fails ExploreError.unknown_position(position)
}

test "a budget that's less than the summary's size is refused" {
  expect expand(overview(), 3, each(3, 0, Int.min_value())) fails ExploreError.budget_too_small(4)
}

test "each refusal says what's wrong" {
  expect "{ExploreError.unknown_position(4)}" == "the summary has no box at position 4"
  expect "{ExploreError.budget_too_small(4)}"
    == "the budget is less than the summary's size, which is 4"
}
