// The steps of tree.stet's proofs that its callers don't need to read.

part of tree

spec fn is_listed_so_far(nodes: [Node], order: [Int], ranks: [Int], is_listed: [Bool]) -> Bool {
  ranks.size == nodes.size
    and is_listed.size == nodes.size
    and has_known_parents(nodes)
    and (every rank, id in order { 0 <= id < nodes.size and is_listed[id] and ranks[id] == rank })
    and (every id, rank in ranks {
      if is_listed[id] { 0 <= rank < order.size and order[rank] == id }
    })
    and every id, node in nodes {
      if node.parent is some(parent) and is_listed[parent] {
        is_listed[id] and ranks[id] < ranks[parent]
      }
    }
}

spec fn unlisted_under(nodes: [Node], is_listed: [Bool], parent: Int) -> Int {
  range_list(0, nodes.size).count(id => nodes[id].parent == parent and is_listed.get(id) == false)
}

spec fn counts_unlisted(nodes: [Node], is_listed: [Bool], counts: [Int]) -> Bool {
  counts.size == nodes.size
    and every id, count in counts { count == unlisted_under(nodes, is_listed, id) }
}

proof fn listing_one(nodes: [Node], is_listed: [Bool], id: Int) {
  require is_listed.size == nodes.size, 0 <= id < nodes.size, not is_listed[id]
  require unlisted_under(nodes, is_listed, id) == 0
  claim every child, node in nodes {
    if node.parent == id { is_listed[child] }
  }

  claim every parent in 0..nodes.size {
    unlisted_under(nodes, is_listed.with_item_at(id, true), parent)
      == unlisted_under(nodes, is_listed, parent) - Int(nodes[id].parent == parent)
  }
}
