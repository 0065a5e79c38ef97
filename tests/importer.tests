// These see only what a program that imports the package does.

import summary_tree { Node, Tree }

fn sample() -> Tree {
  Tree.new([
    Node { parent: none, weight: 0 },
    Node { parent: 0, weight: 50 },
    Node { parent: 0, weight: 30 },
    Node { parent: 0, weight: 15 },
    Node { parent: 0, weight: 5 },
  ])
}

test "an importer can compare summaries and what their boxes hold" {
  summaries = summary_tree.summarize(sample(), 4)
  expect summaries[3] == summary_tree.best_summary(sample(), 4)
  expect summaries[3].boxes[1].contents == :folded(1)
  expect summaries[2].boxes[2].contents != summaries[3].boxes[3].contents
}

test "an importer can tell why a tree was refused" {
  expect Tree.new([Node { parent: 7, weight: 1 }]) fails summary_tree.TreeError.unknown_parent(0)
}
