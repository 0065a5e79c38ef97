// Worked examples of `zoom` and `best_zoom`.

import summary_tree { RevealError, best_summary, best_zoom, expand, fold, reveal_node, zoom }
import /helpers { root_with_leaves }
import ./common { chart, overview, parents, scrambled, tied }

test "zooming on a node summarizes its whole branch, whether it's folded or opened" {
  found = zoom(overview().boxes[1], each(9, Int.max_value()))
  expect found.size == 4
  expect chart(found[2]) == "opened 1 (4), 6 (20), others [7, 8] (16)"
  expect parents(found[2]) == [none, 0, 0]
  expect found[2].entropy().to_fixed(3) == "1.361"
  expect zoom(found[2].boxes[0], 9) == found
}

test "zooming on a group summarizes its siblings' branches, without their parent" {
  found = zoom(overview().boxes[3], 4)
  expect found.map(chart) == [
    "others [3, 4, 5] (30)",
    "3 (20), others [4, 5] (10)",
    "3 (20), 4 (8), 5 (2)",
    "opened 3 (0), others [4, 5] (10), 9 (11), 10 (9)",
  ]
  expect found.map(parents) == [[none], [none, none], [none, none, none], [none, none, 0, 0]]
  expect found[0].boxes[0].contents == overview().boxes[3].contents
  expect found[1].boxes[1].contents is :others(others) and others.parent == 0
  expect found[3].entropy().to_fixed(3) == "1.580"
  expect best_zoom(overview().boxes[3], 4) == found[3]
}

test "zooming on a group leaves out a shown sibling that ties with it" {
  expect chart(tied()) == "opened 0 (0), opened 2 (5), others [1, 3] (10), 4 (5)"
  expect zoom(tied().boxes[2], 9).map(chart) == ["others [1, 3] (10)", "1 (10), 3 (0)"]
}

test "zooming on a leaf gives one box, which no click changes" {
  found = zoom(best_summary(scrambled(), 8).boxes[3], 9)
  expect found.map(chart) == ["3 (1)"]

  leaf = found[0]
  expect parents(leaf) == [none]
  expect expand(leaf, 0, 9) == leaf and fold(leaf, 0) == leaf
  expect reveal_node(leaf, 3) == (leaf, 0)
  expect reveal_node(leaf, 5) fails RevealError.outside_part(5)
}

test "a group that weighs nothing has a zoom of each size" {
  summary = best_summary(root_with_leaves([9, 0, 0, 0]), 3)
  expect chart(summary) == "opened 0 (0), 1 (9), others [2, 3, 4] (0)"

  found = zoom(summary.boxes[2], 9)
  expect found.map(zoomed => (zoomed.boxes.size, zoomed.entropy()))
    == [(1, 0.0), (2, 0.0), (3, 0.0)]
  expect chart(found[2]) == "2 (0), 3 (0), 4 (0)"
}

test "a zoom's entropy goes by its own part, though the tree's total is the largest Int" {
  tree = root_with_leaves([9_223_372_036_854_775_801, 3, 2, 1])
  (revealed, position) = reveal_node(best_summary(tree, 1), 2)
  expect chart(revealed) == "opened 0 (0), 1 (9223372036854775801), 2 (3), others [3, 4] (3)"
  expect position == 2

  zoomed = best_zoom(revealed.boxes[3], 9)
  expect chart(zoomed) == "3 (2), 4 (1)"
  expect zoomed.entropy().to_fixed(3) == "0.918"
}
