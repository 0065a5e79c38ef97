// Worked examples of `fold`.

import summary_tree { ExploreError, best_summary, fold, zoom }
import ./common { chart, overview, spending, tied }

test "folding an opened box makes one box of its branch" {
  expect fold(best_summary(spending(), 6), 1) == overview()
  expect chart(fold(best_summary(spending(), 11), 0)) == "0 (100)"

  zoomed = zoom(overview().boxes[3], 4)
  expect fold(zoomed[3], 0) == zoomed[1]
}

test "folding regroups nothing else" {
  expect chart(fold(tied(), 1)) == "opened 0 (0), 2 (10), others [1, 3] (10)"
}

test "folding a box that isn't opened changes nothing" {
  expect fold(overview(), each(1, 2, 3)) == overview()
}

test "a position that the summary doesn't have can't be folded" {
  position = each(4, -1, Int.min_value(), Int.max_value())
  expect fold(overview(), position) fails ExploreError.unknown_position(position)
}
