// Worked examples of `fold`.

import summary_tree { ExploreError, best_summary, fold, reveal_node, zoom }
import /helpers { root_with_leaves }
import ./common { chart, overview, scrambled, spending, tied }

test "folding an opened box makes one box of its branch" {
  expect fold(best_summary(spending(), 6), 1) == overview()
  expect chart(fold(best_summary(spending(), 11), 0)) == "0 (100)"

  zoomed = zoom(overview().boxes[3], 4)
  expect fold(zoomed[3], 0) == zoomed[1]
}

test "folding regroups nothing else" {
  expect chart(fold(tied(), 1)) == "opened 0 (0), 2 (10), others [1, 3] (10)"
}

test "a branch that a reveal opened can be folded" {
  (revealed, position) = reveal_node(best_summary(scrambled(), 1), 0)
  expect chart(revealed) == "opened 5 (1), 2 (26), opened 4 (2), 3 (1), 0 (7), others [7, 1] (8)"
  expect position == 4
  expect chart(fold(revealed, 2)) == "opened 5 (1), 2 (26), 4 (17), 3 (1)"
}

test "folding leaves nothing of an earlier reveal" {
  (first, _) = reveal_node(best_summary(root_with_leaves([1, 1, 1, 1, 1]), 1), 4)
  expect chart(first) == "opened 0 (0), 4 (1), others [1, 2, 3, 5] (4)"

  (second, _) = reveal_node(fold(first, 0), 2)
  expect chart(second) == "opened 0 (0), 2 (1), others [1, 3, 4, 5] (4)"
}

test "folding a box that isn't opened changes nothing" {
  expect fold(overview(), each(1, 2, 3)) == overview()
}

test "a position that the summary doesn't have can't be folded" {
  position = each(4, -1, Int.min_value(), Int.max_value())
  expect fold(overview(), position) fails ExploreError.unknown_position(position)
}
