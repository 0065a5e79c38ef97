// Ways for the tests to make trees: first by hand, then from generated numbers, then from a seed.

import random
import ./tree { Node, Tree }

// Each row is a node's parent and its weight.
pub fn tree_of(rows: [(Int?, Int)]) -> Tree {
  Tree.new(rows.map(((parent, weight)) => Node { parent, weight }))
}

// The root is node 0, and has a leaf for each of these weights, with ids from 1 up.
pub fn root_with_leaves(weights: [Int], root_weight: Int = 0) -> Tree {
  tree_of([(none, root_weight)] + weights.map(weight => (some(0), weight)))
}

// A root with two chains of seven nodes that weigh nothing, from nodes 1 and 8. They end in leaves
// of these weights.
pub fn two_chains(root: Int, first: [Int], second: [Int]) -> Tree {
  chains = List.filled_by(14, at => (some(if at % 7 == 0 { 0 } else { at }), 0))
  leaves = first.map(weight => (some(7), weight)) + second.map(weight => (some(14), weight))
  tree_of([(none, root)] + chains + leaves)
}

// Ways for a branch to weigh 12: its own weight, and then its children's.
const twelves: List<List<Int>> = [[12], [6, 6], [0, 6, 6], [4, 4, 4]]

// A root with a branch of each of these shapes, and one of five sets of other children.
pub fn tied_family(shapes: [Int], extra: Int) -> List<Node> {
  tied = shapes.map(shape => twelves[shape])
  extras: [List<List<Int>>; 5] = [[], [[1]], [[1], [2]], [[7, 7], [1]], [[11, 1], [0]]]
  var nodes: List<Node> = [Node { parent: none, weight: 0 }]
  for branch in tied + extras[extra] {
    top = nodes.size
    nodes.push(Node { parent: 0, weight: branch[0] })
    for weight in branch[1..] { nodes.push(Node { parent: top, weight }) }
  }

  nodes
}

// Any numbers make a tree, since they're only used to choose among the valid ones.
pub data Sprout { parent: u8, weight: u16 }
pub type Sprouts = List<Sprout> where 1 <= it.size <= 10

// Small weights give many ties and zeros. The root is the last node, so children come first.
pub fn grow(sprouts: [Sprout], max_weight: Int) -> List<Node> {
  List.filled_by(sprouts.size, id => {
    later = sprouts.size - 1 - id
    parent = if later == 0 {
      none
    } else {
      some(sprouts.size - 1 - Int(sprouts[id].parent) % later)
    }

    Node { parent, weight: Int(sprouts[id].weight) % (max_weight + 1) }
  })
}

// Scales small weights up and adds 0 to 2 to each, so that branches often differ by less than a
// float can show. Ten nodes still fit in an Int.
pub fn grow_near_ties(sprouts: [Sprout]) -> List<Node> {
  var nodes = grow(sprouts, 8)
  for edit node in nodes { node.weight = ((node.weight / 3) << 58) + node.weight % 3 }
  nodes
}

// A test that calls this runs four times, with weights that nearly all tie, often tie, seldom tie,
// and differ by less than a float can show.
pub fn grow_each_way(sprouts: [Sprout]) -> List<Node> {
  each(grow(sprouts, 1), grow(sprouts, 4), grow(sprouts, 65_535), grow_near_ties(sprouts))
}

// Makes about a third of the nodes up to 2^59 times heavier than the rest. Their weights are drawn
// at random, so that no two ways to divide them come close to a tie.
pub fn grow_lopsided(sprouts: [Sprout], max_light: Int, seed: Int) -> List<Node> {
  var rng = random.new(seed), nodes = grow(sprouts, max_light)
  for edit node in nodes {
    if rng.below(3) == 0 { node.weight = rng.between(1 << 50, 1 << 59) }
  }

  nodes
}

// Keeps the hierarchy, and gives about a third of the nodes a new small weight.
pub fn reweigh(take nodes: List<Node>, seed: Int) -> List<Node> {
  var rng = random.new(seed)
  for edit node in nodes {
    if rng.below(3) == 0 { node.weight = rng.below(5) }
  }

  nodes
}

pub type Shape = bushy | top_heavy | deep | two_levels
pub type Weights = even | skewed | tied | near_ties
pub type Dozens = Int where 20 <= it <= 150

// Returns a tree that's too large to shrink usefully, so it's drawn from a seed.
pub fn draw(seed: Int, size: Int, shape: Shape, weights: Weights) -> List<Node> {
  var rng = random.new(seed), nodes = List<Node>()
  for id in 0..size {
    weight = match weights {
      :even => rng.below(1_000_000)
      :skewed => rng.below(1 << rng.below(20))
      :tied | :near_ties => rng.below(3)
    }

    nodes.push(Node {
      parent: if id == 0 { none } else { draw_parent(edit rng, id, shape) },
      weight,
    })
  }

  if weights is :tied | :near_ties { make_ties(edit nodes) }
  if weights == :near_ties {
    scale = (1 << 62) / max(nodes.sum(node => node.weight), 1)
    for edit node in nodes { node.weight = node.weight * scale + rng.below(2) }
  }

  nodes
}

fn draw_parent(edit rng: random.Rng, id: Int, shape: Shape) -> Int {
  match shape {
    :bushy => rng.below(id)
    :top_heavy => rng.below(1 + rng.below(1 + rng.below(id)))
    :deep => id - 1 - rng.below(min(id, 4))
    :two_levels => if id <= 20 { 0 } else { rng.below(21) }
  }
}

// Tops up each node until its branch weighs a multiple of 8, so that siblings often tie though
// they divide differently. Parents have to come before their children.
fn make_ties(edit nodes: [Node]) {
  var below = List.filled(nodes.size, 0)
  for id in reverse 0..nodes.size {
    if below[id] > 0 { nodes[id].weight = below[id].round_up(8) - below[id] }
    if nodes[id].parent is some(parent) { below[parent] += below[id] + nodes[id].weight }
  }
}
