// Worked examples of `zoom` and `best_zoom`.

import summary_tree { best_zoom, zoom }
import ./common { chart, overview, parents, tied }

test "zooming on a node summarizes its whole branch, whether it's folded or opened" {
  found = zoom(overview().boxes[1], each(9, Int.max_value()))
  expect found.size == 4
  expect chart(found[2]) == "opened 1 (4), 6 (20), others [7, 8] (16)"
  expect parents(found[2]) == [none, 0, 0]
  expect found[2].entropy().to_fixed(3) == "1.361"
  expect zoom(found[2].boxes[0], 9) == found
}

test "zooming on a group summarizes its siblings' branches, without their parent" {
  found = zoom(overview().boxes[3], 4)
  expect found.map(chart) == [
    "others [3, 4, 5] (30)",
    "3 (20), others [4, 5] (10)",
    "3 (20), 4 (8), 5 (2)",
    "opened 3 (0), others [4, 5] (10), 9 (11), 10 (9)",
  ]
  expect found.map(parents) == [[none], [none, none], [none, none, none], [none, none, 0, 0]]
  expect found[0].boxes[0].contents == overview().boxes[3].contents
  expect found[1].boxes[1].contents is :others(others) and others.parent == 0
  expect found[3].entropy().to_fixed(3) == "1.580"
  expect best_zoom(overview().boxes[3], 4) == found[3]
}

test "zooming on a group leaves out a shown sibling that ties with it" {
  expect chart(tied()) == "opened 0 (0), opened 2 (5), others [1, 3] (10), 4 (5)"
  expect zoom(tied().boxes[2], 9).map(chart) == ["others [1, 3] (10)", "1 (10), 3 (0)"]
}
