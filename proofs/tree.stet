// The steps of tree.stet's proofs that its callers don't need to read.

part of tree

spec fn is_listed_so_far(nodes: [Node], order: [Int], ranks: [Int], is_listed: [Bool]) -> Bool {
  ranks.size == nodes.size
    and is_listed.size == nodes.size
    and order.size == is_listed.count(listed => listed)
    and has_known_parents(nodes)
    and (every rank, id in order { 0 <= id < nodes.size and is_listed[id] and ranks[id] == rank })
    and (every id, rank in ranks {
      if is_listed[id] { 0 <= rank < order.size and order[rank] == id }
    })
    and every id, node in nodes {
      if node.parent is some(parent) and is_listed[parent] {
        is_listed[id] and ranks[id] < ranks[parent]
      }
    }
}

spec fn unlisted_under(nodes: [Node], is_listed: [Bool], parent: Int) -> Int {
  range_list(0, nodes.size).count(id => nodes[id].parent == parent and is_listed.get(id) == false)
}

spec fn counts_unlisted(nodes: [Node], is_listed: [Bool], counts: [Int]) -> Bool {
  counts.size == nodes.size
    and every id, count in counts { count == unlisted_under(nodes, is_listed, id) }
}

proof fn listing_one(nodes: [Node], is_listed: [Bool], id: Int) {
  require is_listed.size == nodes.size, 0 <= id < nodes.size, not is_listed[id]
  require unlisted_under(nodes, is_listed, id) == 0
  claim every child, node in nodes {
    if node.parent == id { is_listed[child] }
  }

  claim every parent in 0..nodes.size {
    unlisted_under(nodes, is_listed.with_item_at(id, true), parent)
      == unlisted_under(nodes, is_listed, parent) - Int(nodes[id].parent == parent)
  }
}

// Every unlisted node has an unlisted child, so a path down through them has to come back to its
// start. It can't join itself anywhere else, since a node has only one parent.
proof fn unlisted_is_on_cycle(nodes: [Node], is_listed: [Bool], path: [Int]) {
  require is_listed.size == nodes.size, path.size >= 1
  require every id in 0..nodes.size { is_listed[id] or unlisted_under(nodes, is_listed, id) > 0 }
  require every id in path { 0 <= id < nodes.size and not is_listed[id] }
  require path.all_distinct(id => id)
  require every at in 1..path.size { nodes[path[at]].parent == path[at - 1] }
  require leads_up(nodes, path[path.size - 1], path.size - 1, path[0])
  decreases nodes.size + 1 - path.size
  claim is_own_ancestor(nodes, path[0])

  pigeonhole_in_range(path, id => id, 0, nodes.size)
  last = path[path.size - 1]
  found = range_list(0, nodes.size)
    .find_where(id => nodes[id].parent == last and is_listed.get(id) == false)
  if found is some(child) {
    prove leads_up(nodes, child, path.size, path[0])
    if child != path[0] { unlisted_is_on_cycle(nodes, is_listed, path + [child]) }
  }
}

proof fn ranked_has_no_cycle(nodes: [Node], ranks: [Int]) {
  require is_ranked(nodes, ranks)
  claim every id in 0..nodes.size { not is_own_ancestor(nodes, id) }

  prove every id in 0..nodes.size {
    every steps in 1..=nodes.size { not leads_up(nodes, id, steps, id) }
  } by {
    steps_raise_rank(nodes, ranks, id, steps, id)
  }
}

proof fn steps_raise_rank(nodes: [Node], ranks: [Int], id: Int, steps: Int, top: Int) {
  require is_ranked(nodes, ranks), 0 <= id < nodes.size, 0 <= top < nodes.size, steps >= 0
  decreases steps
  claim if leads_up(nodes, id, steps, top) { ranks[id] + steps <= ranks[top] }

  if steps > 0 and nodes[id].parent is some(parent) {
    steps_raise_rank(nodes, ranks, parent, steps - 1, top)
  }
}

// To show that no branch's weight overflows, think of each node as taking over what its children
// hold when it's weighed. The total that's held never changes.
spec fn is_passed_up_to(
  nodes: [Node],
  ranks: [Int],
  weights: [Int],
  held: [Int],
  rank: Int,
) -> Bool {
  is_ranked(nodes, ranks)
    and nodes.size == weights.size == held.size
    and held.sum() <= Int.max_value()
    and every id, node in nodes {
      held[id] >= 0
        and weights[id] >= 0
        and if ranks[id] >= rank {
          held[id] == node.weight
        } else {
          held[id] == weights[id] or (node.parent is some(parent) and ranks[parent] < rank)
        }
    }
}

spec fn gathered(held: [Int], children: [Int], id: Int) -> [Int] {
  decreases children.size
  claim result.size == held.size

  child = children.last() else return held
  before = gathered(held, children[..children.size - 1], id)
  if not (0 <= id < held.size and 0 <= child < held.size) { return before }
  before.with_item_at(child, 0).with_item_at(id, before[id] + before[child])
}

proof fn gathering(held: [Int], children: [Int], id: Int) {
  require 0 <= id < held.size
  require every child in children {
    0 <= child < held.size and child != id and children.count_of(child) == 1
  }

  decreases children.size

  spec after = gathered(held, children, id)

  claim after.sum() == held.sum() and after[id] == held[id] + weight_of(children, held)
  claim every other in 0..held.size {
    other == id or after[other] == if children.has(other) { 0 } else { held[other] }
  }

  if children.size > 0 { gathering(held, children[..children.size - 1], id) }
}

proof fn passing_up(
  nodes: [Node],
  children: [List<Int>],
  ranks: [Int],
  weights: [Int],
  held: [Int],
  id: Int,
) {
  require is_ranked(nodes, ranks), lists_children(nodes, children), 0 <= id < nodes.size
  require every other, rank in ranks { other == id or rank != ranks[id] }
  require is_passed_up_to(nodes, ranks, weights, held, ranks[id])

  spec weight = nodes[id].weight + weight_of(children[id], weights)
  spec after = gathered(held, children[id], id)

  claim 0 <= nodes[id].weight <= weight <= Int.max_value()
  claim is_passed_up_to(nodes, ranks, weights.with_item_at(id, weight), after, ranks[id] + 1)

  gathering(held, children[id], id)
  sum_same(children[id], child => held.get(child) else 0, child => weights.get(child) else 0)
}

pub spec fn Tree.rank_of(self, id: Int) -> Int { @ranks.get(id) else 0 }

pub proof fn Tree.ranks_rise(self, id: Int, top: Int) {
  require @is_within(id, top)
  decreases @nodes.size - @ranks[id]
  claim @has(top) and (id == top or @rank_of(id) < @rank_of(top))

  if id != top and @nodes[id].parent is some(parent) { @ranks_rise(parent, top) }
}

pub proof fn Tree.within_parent(self, id: Int, top: Int) {
  require @is_within(id, top), @has(top)
  decreases @nodes.size - @ranks[id]
  claim if @nodes[top].parent is some(above) { @is_below(id, above) }

  @ranks_rise(id, top)
  if id != top and @nodes[id].parent is some(parent) { @within_parent(parent, top) }
}

pub proof fn Tree.root_holds(self, id: Int) {
  require @has(id)
  decreases @nodes.size - @ranks[id]
  claim @is_within(id, @root)

  if @nodes[id].parent is some(parent) { @root_holds(parent) }
}

// A branch is its top node and its children's branches, and those don't overlap.
pub proof fn Tree.branch_splits(self, id: Int, top: Int) {
  require @has(id), @has(top)
  decreases @nodes.size - @ranks[id]
  claim Int(@is_within(id, top)) == Int(id == top) + @branches_holding(@children[top], id)

  if @nodes[id].parent is some(parent) {
    @branch_splits(parent, top)
    if @is_within(parent, id) { @ranks_rise(parent, id) }
    @holding_steps_up(@children[top], id, parent)
  }
}

proof fn Tree.holding_steps_up(self, tops: [Int], id: Int, parent: Int) {
  require @has(id), @nodes[id].parent == parent, not @is_within(parent, id)
  claim @branches_holding(tops, id) == tops.count_of(id) + @branches_holding(tops, parent)
}

// The weight that's kept for a branch is what the nodes in it weigh.
pub proof fn Tree.branch_weighs(self, top: Int) {
  require @has(top)
  decreases @ranks[top]
  claim @branch_weights[top] == @weight_within(top)

  prove every child in @children[top] { @branch_weights[child] == @weight_within(child) } by {
    @branch_weighs(child)
  }

  @weight_splits(top, @nodes.size)
  sum_same(
    @children[top],
    child => @branch_weights.get(child) else 0,
    child => @weight_before(child, @nodes.size),
  )
}

pub proof fn Tree.branches_weigh(self, tops: [Int]) {
  require every top in tops { @has(top) }
  claim every top in tops { @branch_weights[top] == @weight_within(top) }
  claim weight_of(tops, @branch_weights) == tops.sum(top => @weight_within(top))

  prove every top in tops { @branch_weights[top] == @weight_within(top) } by { @branch_weighs(top) }
}

pub proof fn Tree.none_is_negative(self, top: Int) {
  require @has(top)
  claim every child in @children[top] { @branch_weights[child] >= 0 }
  claim 0 <= @nodes[top].weight <= @branch_weights[top]

  prove every child in @children[top] { @branch_weights[child] >= 0 } by { @branch_weighs(child) }
}

// `weight_within`, counting only the ids below `end`.
spec fn Tree.weight_before(self, top: Int, end: Int) -> Int {
  range_list(0, end).sum(id => if @is_within(id, top) { @nodes[id].weight } else { 0 })
}

proof fn Tree.weight_splits(self, top: Int, end: Int) {
  require @has(top), 0 <= end <= @nodes.size
  decreases end
  claim @weight_before(top, end)
    == (if top < end { @nodes[top].weight } else { 0 })
      + @children[top].sum(child => @weight_before(child, end))

  if end > 0 {
    @weight_splits(top, end - 1)
    @branch_splits(end - 1, top)
    @weighs_one_more(@children[top], end - 1)
  }
}

proof fn Tree.weighs_one_more(self, tops: [Int], id: Int) {
  require @has(id)
  claim tops.sum(top => @weight_before(top, id + 1))
    == tops.sum(top => @weight_before(top, id)) + @branches_holding(tops, id) * @nodes[id].weight
}

pub proof fn Tree.root_weighs_all(self) {
  claim @branch_weights[@root] == @nodes.sum(node => node.weight)

  @branch_weighs(@root)
  prove every id in 0..@nodes.size { @is_within(id, @root) } by { @root_holds(id) }
}

// A branch has one node more than its children's branches do.
pub proof fn Tree.branch_counts(self, top: Int) {
  require @has(top)
  claim @size_within(top) == 1 + @children[top].sum(child => @size_within(child))
  claim every child in @children[top] { @size_within(child) < @size_within(top) }

  @size_splits(top, @nodes.size)
}

// `size_within`, counting only the ids below `end`.
spec fn Tree.size_before(self, top: Int, end: Int) -> Int {
  range_list(0, end).count(id => @is_within(id, top))
}

proof fn Tree.size_splits(self, top: Int, end: Int) {
  require @has(top), 0 <= end <= @nodes.size
  decreases end
  claim @size_before(top, end)
    == Int(top < end) + @children[top].sum(child => @size_before(child, end))

  if end > 0 {
    @size_splits(top, end - 1)
    @branch_splits(end - 1, top)
    @counts_one_more(@children[top], end - 1)
  }
}

proof fn Tree.counts_one_more(self, tops: [Int], id: Int) {
  require @has(id)
  claim tops.sum(top => @size_before(top, id + 1))
    == tops.sum(top => @size_before(top, id)) + @branches_holding(tops, id)
}

// Adding up some branches' sizes counts each node once for each of them that holds it.
pub proof fn Tree.branches_count(self, tops: [Int], end: Int) {
  require 0 <= end <= @nodes.size
  decreases end
  claim tops.sum(top => @size_before(top, end))
    == range_list(0, end).sum(id => @branches_holding(tops, id))

  if end > 0 {
    @branches_count(tops, end - 1)
    @counts_one_more(tops, end - 1)
  }
}

pub proof fn Tree.root_counts_all(self) {
  claim @size_within(@root) == @nodes.size

  prove every id in 0..@nodes.size { @is_within(id, @root) } by { @root_holds(id) }
}

// A child is listed only once, so that's where it's found.
pub proof fn Tree.children_are_placed(self, parent: Int) {
  require @has(parent)
  claim every at, child in @children[parent] { @position_of(child) == at }
}

pub proof fn Tree.keeping_order(self, parent: Int, is_kept: fn(Int) -> Bool) {
  require @has(parent)
  claim is_heaviest_first(@children[parent].filter(is_kept), @branch_weights)
}
