// Worked examples of reading and comparing what the package returns.

import summary_tree { Node, Summary, Tree, best_summary, reveal_node, summarize, zoom }
import /helpers { root_with_leaves, tree_of }

fn plan() -> Tree { root_with_leaves([50, 30, 15, 5]) }

fn actuals() -> Tree { root_with_leaves([5, 15, 30, 50]) }

test "an importer can compare summaries and what their boxes hold" {
  summaries = summarize(plan(), 4)
  expect summaries[3] == best_summary(plan(), 4)
  expect summaries[3].boxes[1].contents == :folded(1)
  expect summaries[2].boxes[2].contents != summaries[3].boxes[3].contents
}

test "an importer can tell why a tree was refused" {
  expect Tree.new([Node { parent: 7, weight: 1 }]) fails summary_tree.TreeError.unknown_parent(0)
}

test "a box lists its own nodes, though another tree has the same hierarchy" {
  planned = best_summary(plan(), 4)
  spent = best_summary(actuals(), 4)
  expect planned.boxes.map(box => box.members()) == [[0], [1], [2], [3, 4]]
  expect spent.boxes.map(box => box.members()) == [[0], [4], [3], [2, 1]]
}

fn summary_alone() -> Summary {
  best_summary(tree_of([(none, 0), (0, 50), (0, 30), (0, 10), (0, 5), (3, 5)]), 4)
}

test "a box can be read after its tree and its summary are gone" {
  box = copy summary_alone().boxes[3]
  expect box.weight == 20 and box.members() == [3, 4, 5]
  expect box.contents is :others(others) and others.siblings() == [3, 4]
}

test "boxes that lump different siblings aren't equal, though they weigh the same" {
  planned = best_summary(plan(), 4).boxes[3]
  spent = best_summary(actuals(), 4).boxes[3]
  expect planned.weight == 20 and spent.weight == 20
  expect planned.contents is :others(a)
    and spent.contents is :others(b)
    and a.count == 2
    and b.count == 2
    and a != b
  expect planned != spent
}

test "summaries and boxes from different trees can be equal" {
  planned = best_summary(plan(), 4)
  expect best_summary(plan(), 4) == planned

  raised = best_summary(root_with_leaves([60, 40, 15, 5]), 4)
  expect raised != planned and raised.boxes[3] == planned.boxes[3]
}

test "groups that list the same siblings are equal, however many are shown beside them" {
  longer = best_summary(root_with_leaves([50, 30, 15, 5, 90]), 5)
  expect longer.boxes[4] == best_summary(plan(), 4).boxes[3]
}

test "groups that list the same siblings are equal, whichever were revealed from among them" {
  (revealed, _) = reveal_node(best_summary(root_with_leaves([1, 1, 1, 1, 1]), 2), 3)
  (other, _) = reveal_node(best_summary(root_with_leaves([1, 1, 1, 1, 1]), 2), 4)
  outweighed = best_summary(root_with_leaves([1, 1, 2, 1, 1]), 3)
  expect revealed.boxes[2] == outweighed.boxes[2] and outweighed.boxes[2] == revealed.boxes[2]
  expect revealed.boxes[2] != other.boxes[2]
}

test "summaries of different parts are equal if their boxes are" {
  first = best_summary(root_with_leaves([2, 1]), 2)
  second = best_summary(root_with_leaves([2, 1, 9]), 3)
  expect zoom(first.boxes[1], 2) == zoom(second.boxes[2], 2)
}
