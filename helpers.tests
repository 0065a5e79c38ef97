// Ways for the tests to make trees.

import ./tree { Node, Tree }

// Each row is a node's parent and its weight.
pub fn tree_of(rows: [(Int?, Int)]) -> Tree {
  Tree.new(rows.map(((parent, weight)) => Node { parent, weight }))
}
