// Summarizes large trees of awkward shapes, checks the results, and prints how long each took.

import random
import summary_tree { Budget, Node, Summary, Tree }
import ./reference

type Shape = bushy | flat | chain | comb | tied | wide_ties | skewed

const wide = 60

fn grow(shape: Shape, size: Int) -> List<Node> {
  var rng = random.new(1), nodes: List<Node> = [Node { parent: none, weight: 1 }]
  for id in 1..size {
    parent = match shape {
      :bushy | :skewed => rng.below(id)
      :flat => 0
      :chain => id - 1
      :comb => (id - 1) / 2 * 2  // This is a chain with a leaf at each link.
      :tied => (id - 1) / 4
      :wide_ties => (id - 1) / wide
    }

    weight = match shape {
      :bushy | :flat | :chain | :comb => rng.below(1_000_000)
      :tied => 1
      :wide_ties => 0  // These are filled in below.
      :skewed => rng.below(1 << rng.below(40))
    }

    nodes.push(Node { parent, weight })
  }

  if shape == :wide_ties { divide_evenly(edit nodes, edit rng) }
  nodes
}

// Makes the children of each node tie, apart from a light one that any of them could be lumped
// with. Each keeps a different part of its branch's weight, so some are more worth opening than
// others.
fn divide_evenly(edit nodes: [Node], edit rng: random.Rng) {
  nodes[0].weight = 1 << 60
  for first_child in 1..nodes.size by wide {
    parent = (first_child - 1) / wide
    share = nodes[parent].weight / 100 * rng.between(50, 100) / wide
    for id in first_child..min(first_child + wide, nodes.size) {
      nodes[id].weight = if id == first_child { share / 1000 } else { share }
      nodes[parent].weight -= nodes[id].weight
    }
  }
}

fn check(holds: Bool, rule: Str) {
  if not holds { panic("broken: {rule}") }
}

fn check_members(tree: Tree, summary: Summary) {
  var times_placed = List.filled(tree.nodes.size, 0)
  for box in summary.boxes {
    members = box.members()
    check(box.weight == members.sum(id => tree.nodes[id].weight), "a box weighs what it holds")
    for id in members { times_placed[id] += 1 }
  }

  check(times_placed.all(times => times == 1), "each node is in one box")
}

fn run(shape: Shape, size: Int, budget: Budget) {
  nodes = grow(shape, size)
  start = Clock.monotonic()
  tree = Tree.new(nodes)
  built = Clock.monotonic()
  summaries = summary_tree.summarize(tree, budget)
  times = "tree {built - start}, summaries {Clock.monotonic() - built}"
  Console.print("{shape.name}, {size.with_commas()} nodes, budget {budget}: {times}")

  check(summaries.size == budget, "there's a summary of each size")
  total = nodes.sum(node => node.weight)
  best = reference.best_entropies(nodes, budget)
  var previous_bits = 0.0
  for at, summary in summaries {
    check(summary.boxes.size == at + 1, "each summary has its size")
    check(summary.boxes.sum(box => box.weight) == total, "the weights add up")
    check((summary.entropy() - best[at]).abs() < 1e-12, "each summary is the best of its size")
    check(summary.entropy() >= previous_bits - 1e-12, "another box never loses entropy")
    previous_bits = summary.entropy()
  }

  check_members(tree, summaries[budget - 1])
}

fn main() {
  for shape in Shape.all {
    run(shape, 50_000, 20)
    run(shape, 50_000, 1000)
    run(shape, 1_000_000, 100)
  }
}
