// The trees that large.stet runs on. The root is always node 0.

import random
import summary_tree { Node, Tree }

// Each of these is hard for the package in a different way.
pub type Pattern = bushy | flat | chain | comb | tied | wide_ties | skewed

const wide = 60

pub fn nodes_of(pattern: Pattern, size: Int) -> List<Node> {
  var rng = random.new(1), nodes: List<Node> = [Node { parent: none, weight: 1 }]
  for id in 1..size {
    parent = match pattern {
      :bushy | :skewed => rng.below(id)
      :flat => 0
      :chain => id - 1
      :comb => (id - 1) / 2 * 2  // This is a chain with a leaf at each link.
      :tied => (id - 1) / 4
      :wide_ties => (id - 1) / wide
    }

    weight = match pattern {
      :bushy | :flat | :chain | :comb => rng.below(1_000_000)
      :tied => 1
      :wide_ties => 0  // These are filled in below.
      :skewed => rng.below(1 << rng.below(40))
    }

    nodes.push(Node { parent, weight })
  }

  if pattern == :wide_ties { divide_evenly(edit nodes, edit rng) }
  nodes
}

// Makes the children of each node tie, apart from a light one that any of them could be lumped
// with. Each keeps a different part of its branch's weight, so some are more worth opening than
// others.
fn divide_evenly(edit nodes: [Node], edit rng: random.Rng) {
  nodes[0].weight = 1 << 60
  for first_child in 1..nodes.size by wide {
    parent = (first_child - 1) / wide
    share = nodes[parent].weight / 100 * rng.between(50, 100) / wide
    for id in first_child..min(first_child + wide, nodes.size) {
      nodes[id].weight = if id == first_child { share / 1000 } else { share }
      nodes[parent].weight -= nodes[id].weight
    }
  }
}

// A root that weighs nothing, with a million leaves. Each leaf's weight is its id.
pub fn million_siblings() -> List<Node> {
  List.filled_by(1_000_001, id => Node { parent: if id == 0 { none } else { 0 }, weight: id })
}

// A tree in which every node weighs 1.
pub fn unit_tree(size: Int, parent_of: fn(Int) -> Int) -> Tree {
  Tree.new(List.filled_by(size, id => Node {
    parent: if id == 0 { none } else { parent_of(id) },
    weight: 1,
  }))
}
