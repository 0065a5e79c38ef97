// The most entropy that a summary of each size can have, for trees that are too large to try every
// summary of. It shares no code with the package, and takes none of the search's shortcuts: it
// solves every branch up to the whole budget, and lumps any number of the siblings that tie.

import summary_tree { Node }

// The most bits that each number of boxes can give, from no boxes up.
type Bits = List<F64>

const impossible = -F64.infinity()

// Returns the entropy of the best summary with one box, with two, and so on up to the budget.
pub fn best_entropies(nodes: [Node], budget: Int) -> List<F64> {
  var children = List.filled(nodes.size, List<Int>()), top_down = List<Int>()
  for id, node in nodes {
    if node.parent is some(parent) { children[parent].push(id) } else { top_down.push(id) }
  }

  for at in 0..nodes.size { top_down.extend(children[top_down[at]]) }

  total = nodes.sum(node => node.weight)
  var weights = List.filled(nodes.size, 0), best = List.filled(nodes.size, Bits())
  for id in top_down.reversed() {
    weights[id] = nodes[id].weight + children[id].sum(child => weights[child])
    under = best_under(children[id], weights, best, total, budget)
    opened = together(one_box(nodes[id].weight, total), under, budget)
    best[id] = either(one_box(weights[id], total), opened)
  }

  best[top_down[0]][1..]
}

// The same for just these nodes. They're hung from a new root, whose box weighs nothing and isn't
// counted.
pub fn best_entropies_of(nodes: [Node], members: [Int], budget: Int) -> List<F64> {
  var new_ids = Map<Int, Int>()
  for at, id in members { new_ids[id] = at + 1 }

  var part: List<Node> = [Node { parent: none, weight: 0 }]
  for id in members {
    parent = if nodes[id].parent is some(above) { new_ids.get(above) else 0 } else { 0 }
    part.push(Node { parent, weight: nodes[id].weight })
  }

  best_entropies(part, budget + 1)[1..]
}

// The most entropy that boxes with these members can have, once they're split into `budget`.
pub fn best_after_splitting(nodes: [Node], boxes: [List<Int>], budget: Int) -> F64 {
  weights = boxes.map(members => members.sum(id => nodes[id].weight))
  total = weights.sum()
  var best: Bits = [0.0]
  for at, members in boxes {
    share = if total == 0 { 0.0 } else { F64(weights[at]) / F64(total) }
    unsplit = one_box(weights[at], total)[1]
    split = best_entropies_of(nodes, members, budget).map(bits => unsplit + share * bits)
    best = together(best, [impossible] + split, budget)
  }

  best[budget]
}

// The best for the boxes under an opened node. If a sibling is lumped, so are all lighter ones.
fn best_under(siblings: [Int], weights: [Int], best: [Bits], total: Int, budget: Int) -> Bits {
  if siblings.is_empty() { return [] }

  var found = Bits(), heavier: Bits = [0.0]
  var rest_count = siblings.size, rest_weight = siblings.sum(id => weights[id])
  heaviest_first = siblings.sorted_by(id => -weights[id])
  for tied in heaviest_first.chunks_by(id => weights[id]) {
    // `showing[n]` is the best for all the heavier siblings together with any n of these.
    var showing: List<Bits> = [heavier]
    for id in tied {
      if showing.size <= budget { showing.push([]) }
      for n in reverse 1..showing.size {
        showing[n] = either(showing[n], together(showing[n - 1], best[id], budget))
      }
    }

    for n, shown in showing {
      if rest_count - n < 2 { break }
      others = one_box(rest_weight - n * weights[tied[0]], total)
      found = either(found, together(shown, others, budget))
    }

    // Stop once there aren't enough boxes to show them all.
    heavier = showing.get(tied.size) else return found
    if heavier.all(bits => bits == impossible) { return found }
    rest_count -= tied.size
    rest_weight -= tied.size * weights[tied[0]]
  }

  either(found, heavier)
}

fn one_box(weight: Int, total: Int) -> Bits {
  share = F64(weight) / F64(total)
  [impossible, if weight == 0 { 0.0 } else { -share * share.ln() / F64(2).ln() }]
}

fn either(a: [F64], b: [F64]) -> Bits {
  List.filled_by(max(a.size, b.size), n => max(a.get(n) else impossible, b.get(n) else impossible))
}

fn together(a: [F64], b: [F64], budget: Int) -> Bits {
  if a.is_empty() or b.is_empty() { return [] }

  var best = List.filled(min(a.size + b.size - 1, budget + 1), impossible)
  for i, a_bits in a {
    for j, b_bits in b {
      if i + j > budget { break }
      best[i + j] = max(best[i + j], a_bits + b_bits)
    }
  }

  best
}
