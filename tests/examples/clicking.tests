// Worked examples of several kinds of click together.

import summary_tree { best_zoom, expand, fold, reveal_node, summarize }
import /helpers { root_with_leaves }

test "a group can be zoomed on, expanded or revealed from, and the result folded" {
  summary = summarize(root_with_leaves([50, 30, 15, 5]), 4)[2]
  zoomed = best_zoom(summary.boxes[2], 2)
  expanded = expand(summary, 2, 4)
  expect zoomed.boxes.map(box => box.members()) == [[2], [3, 4]]
  expect expanded.boxes.map(box => box.members()) == [[0], [1], [2], [3, 4]]
  expect fold(expanded, 0).boxes is [box] and box.contents == :folded(0)
  expect reveal_node(summary, 2) == (expanded, 2)
}
