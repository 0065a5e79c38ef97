// Ways for the tests to make trees.

import ./tree { Node, Tree }

// Each row is a node's parent and its weight.
pub fn tree_of(rows: [(Int?, Int)]) -> Tree {
  Tree.new(rows.map(((parent, weight)) => Node { parent, weight }))
}

// Any numbers make a tree, since they're only used to choose among the valid ones.
pub data Sprout { parent: u8, weight: u16 }
pub type Sprouts = List<Sprout> where 1 <= it.size <= 10

// Small weights give many ties and zeros. The root is the last node, so children come first.
pub fn grow(sprouts: [Sprout], max_weight: Int) -> List<Node> {
  List.filled_by(sprouts.size, id => {
    later = sprouts.size - 1 - id
    parent = if later == 0 {
      none
    } else {
      some(sprouts.size - 1 - Int(sprouts[id].parent) % later)
    }

    Node { parent, weight: Int(sprouts[id].weight) % (max_weight + 1) }
  })
}

// Scales small weights up and adds 0 to 2 to each, so that branches often differ by less than a
// float can show. Ten nodes still fit in an Int.
pub fn grow_near_ties(sprouts: [Sprout]) -> List<Node> {
  var nodes = grow(sprouts, 8)
  for edit node in nodes { node.weight = ((node.weight / 3) << 58) + node.weight % 3 }
  nodes
}
