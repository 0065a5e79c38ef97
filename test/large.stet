// Summarizes large trees of awkward shapes, checks the results, and prints how long each took.

import random
import summary_tree { Budget, Node, Summary, Tree }

type Shape = bushy | flat | chain | comb | tied

fn grow(shape: Shape, size: Int) -> List<Node> {
  var rng = random.new(1), nodes: List<Node> = [Node { parent: none, weight: 1 }]
  for id in 1..size {
    parent = match shape {
      :bushy => rng.below(id)
      :flat => 0
      :chain => id - 1
      :comb => (id - 1) / 2 * 2  // This is a chain with a leaf at each link.
      :tied => (id - 1) / 4
    }

    nodes.push(Node { parent, weight: if shape == :tied { 1 } else { rng.below(1_000_000) } })
  }

  nodes
}

fn check(holds: Bool, rule: Str) {
  if not holds { panic("broken: {rule}") }
}

fn check_members(tree: Tree, summary: Summary) {
  var times_placed = List.filled(tree.nodes.size, 0)
  for box in summary.boxes {
    members = box.members(tree)
    check(box.weight == members.sum(id => tree.nodes[id].weight), "a box weighs what it holds")
    for id in members { times_placed[id] += 1 }
  }

  check(times_placed.all(times => times == 1), "each node is in one box")
}

fn run(shape: Shape, size: Int, budget: Budget) {
  nodes = grow(shape, size)
  start = Clock.monotonic()
  tree = Tree.new(nodes)
  built = Clock.monotonic()
  summaries = summary_tree.summarize(tree, budget)
  times = "tree {built - start}, summaries {Clock.monotonic() - built}"
  Console.print("{shape.name}, {size.with_commas()} nodes, budget {budget}: {times}")

  check(summaries.size == budget, "there's a summary of each size")
  total = nodes.sum(node => node.weight)
  var previous_bits = 0.0
  for at, summary in summaries {
    check(summary.boxes.size == at + 1, "each summary has its size")
    check(summary.boxes.sum(box => box.weight) == total, "the weights add up")
    check(summary.entropy() >= previous_bits - 1e-12, "another box never loses entropy")
    previous_bits = summary.entropy()
  }

  check_members(tree, summaries[budget - 1])
}

fn main() {
  for shape in Shape.all {
    run(shape, 50_000, 20)
    run(shape, 50_000, 1000)
    run(shape, 1_000_000, 100)
  }
}
