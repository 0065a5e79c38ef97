// The hierarchy that's summarized. It's checked once, and then knows what each branch weighs.
//
// A node's id is its position in the list that the tree was made from. Its branch is the node
// itself and everything below it.

part proofs/tree

// The weight is the node's own, and leaves out its children's. Only the root has no parent.
pub data Node { parent: Int?, weight: Int }

// The numbers are ids.
pub type TreeError =
  | empty
  | negative_weight(Int)
  | too_heavy
  | unknown_parent(Int)
  | two_roots(Int, Int)
  | cycle(Int)

TreeError is Shown {
  fn text(self) -> Text {
    match self {
      :empty => "the tree has no nodes"
      :negative_weight(id) => "node {id} has a negative weight"
      :too_heavy => "the weights add up to more than {Int.max_value()}"
      :unknown_parent(id) => "the parent of node {id} isn't in the tree"
      :two_roots(first, second) => "nodes {first} and {second} both have no parent"
      :cycle(id) => "node {id} is its own ancestor"
    }
  }
}

// The lists are shared, so it costs the same to copy or keep a tree however large it is.
pub type Tree {
  pub readonly nodes: Frozen<List<Node>>,
  pub readonly root: Int,
  // Each node's children, with the heaviest branch first. Those that tie are in order of id.
  pub readonly children: Frozen<List<List<Int>>>,
  pub readonly branch_weights: Frozen<List<Int>>,
  // Each node has a lower rank than its parent, which shows that there's no cycle.
  ranks: ProofOnly<List<Int>>,
}
  claim is_ranked(@nodes, @ranks)
  claim every node in @nodes { node.weight >= 0 }
  claim 0 <= @root < @nodes.size
  claim every id, node in @nodes { (node.parent is none) == (id == @root) }
  claim lists_children(@nodes, @children)
  claim adds_up(@nodes, @children, @branch_weights)
  claim every siblings in @children { is_heaviest_first(siblings, @branch_weights) }
  claim every siblings in @children { has_ties_by_id(siblings, @branch_weights) }

// The nodes may be in any order, so a child can come before its parent.
pub fn Tree.new(nodes: [Node]) -> Tree fails TreeError {
  claim if succeeds {
    result.nodes.value == nodes and every node in nodes { node.weight >= 0 }
  }

  claim succeeds == is_weighted_tree(nodes)
  claim if fails TreeError(reason) { reason.is_true_of(nodes) }
  claim never panics
  claim terminates

  check_weights(nodes)
  check_parents(nodes)
  (order, ranks) = bottom_up(nodes)
  root = order.last() else fail :empty

  proof ranked_has_no_cycle(nodes, ranks)
  var children = children_by_parent(nodes)
  branch_weights = weigh_branches(nodes, children, order, ranks)
  sort_children(edit children, branch_weights)
  Tree {
    nodes: Frozen.of(copy nodes),
    root,
    children: Frozen.of(children),
    branch_weights: Frozen.of(branch_weights),
    ranks,
  }
}

pub fn Tree.total_weight(self) -> Int {
  claim result == @nodes.sum(node => node.weight) by { @root_weighs_all() }

  @branch_weights[@root]
}

// Returns the ids of these nodes, followed by those of all the nodes below them.
internal fn Tree.branch_members(self, tops: [Int]) -> List<Int> {
  proved require every top in tops { @has(top) }
  claim never panics
  claim terminates
  claim every id in result { @has(id) }
  claim every id in 0..@nodes.size { result.count_of(id) == @branches_holding(tops, id) }

  var members = copy tops, at = 0
  while at < members.size {
    invariant every id in 0..@nodes.size {
      members[..at].count_of(id) + @branches_holding(members[at..], id)
        == @branches_holding(tops, id)
    }

    decreases members[at..].sum(top => @size_within(top))

    proof @branch_counts(members[at])
    prove every id in 0..@nodes.size {
      Int(@is_within(id, members[at]))
        == Int(id == members[at]) + @branches_holding(@children[members[at]], id)
    } by {
      @branch_splits(id, members[at])
    }

    members.extend(@children[members[at]])
    at += 1
  }

  members
}

// Returns the nodes on the way down from `top` to `id`, without `top` itself. There's no way if
// `id` isn't in that branch.
internal fn Tree.way_down(self, top: Int, id: Int) -> List<Int>? {
  proved require @has(id)
  claim (result is not none) == @is_within(id, top)
  claim if result is some(way) { @leads_down(top, way, id) }

  var way = List<Int>(), reached = id
  while reached != top {
    invariant @leads_down(reached, way.reversed(), id)
    decreases @nodes.size - @rank_of(reached)

    proof @within_parent(id, reached)
    way.push(reached)
    reached = try @nodes[reached].parent
  }

  way.reverse()
  way
}

// Where a child is among its parent's children. There may be very many, so it's a binary search.
internal fn Tree.find_child(self, parent: Int, child: Int) -> Int {
  proved require @has(child) and @nodes[child].parent == parent
  claim result == @position_of(child)

  weight = @branch_weights[child]
  @children[parent].partition_point(
    sibling => @branch_weights[sibling] > weight
      or (@branch_weights[sibling] == weight and sibling < child)
  )
}

// Once this has passed, no sum of some of the weights can overflow.
fn check_weights(nodes: [Node]) fails TreeError {
  claim succeeds == has_usable_weights(nodes)
  claim if fails TreeError(reason) { reason.is_true_of(nodes) }

  var total = 0
  for id, node in nodes {
    if node.weight < 0 { fail :negative_weight(id) }
    total = total.checked_add(node.weight) else fail :too_heavy
  }
}

fn check_parents(nodes: [Node]) fails TreeError {
  claim succeeds == (has_known_parents(nodes) and has_no_second_root(nodes))
  claim if fails TreeError(reason) { reason.is_true_of(nodes) }

  var root: Int? = none
  for id, node in nodes {
    invariant every earlier in 0..id { nodes[earlier].parent is not none or root == earlier }
    invariant if root is some(first) { 0 <= first < id and nodes[first].parent is none }

    if node.parent is some(parent) {
      if not 0 <= parent < nodes.size { fail :unknown_parent(id) }
    } else {
      if root is some(first) { fail :two_roots(first, id) }
      root = id
    }
  }
}

// Lists the ids so that each comes before its parent's. A node's rank is its place in that order.
fn bottom_up(nodes: [Node]) -> (List<Int>, ProofOnly<List<Int>>) fails TreeError {
  proved require has_known_parents(nodes)
  claim if succeeds {
    is_ranked(nodes, result.1) and is_in_rank_order(result.0, result.1)
  }

  claim if fails { fails :cycle(id) and is_own_ancestor(nodes, id) }

  var unlisted_children = List.filled(nodes.size, 0)
  for at, node in nodes {
    invariant every id in 0..nodes.size {
      unlisted_children[id] == range_list(0, at).count(child => nodes[child].parent == id)
    }

    if node.parent is some(parent) { unlisted_children[parent] += 1 }
  }

  var order = List<Int>(), is_listed = List.filled(nodes.size, false)
  spec var ranks = nodes.map(_ => 0)
  for start in 0..nodes.size {
    invariant is_listed_so_far(nodes, order, ranks, is_listed)
    invariant counts_unlisted(nodes, is_listed, unlisted_children)
    invariant every id in 0..start { is_listed[id] or unlisted_children[id] > 0 }

    var id = start
    while not is_listed[id] and unlisted_children[id] == 0 {
      decreases is_listed.count(listed => not listed)

      // Of the nodes so far, only the one in hand can be ready to list and not yet listed.
      invariant every other in 0..=start {
        other == id or is_listed[other] or unlisted_children[other] > 0
      }

      proof listing_one(nodes, is_listed, id)
      spec ranks = ranks.with_item_at(id, order.size)
      order.push(id)
      is_listed[id] = true
      id = nodes[id].parent else break
      unlisted_children[id] -= 1
    }
  }

  // The nodes of a cycle wait for each other, and those that only hang from one have been listed.
  if is_listed.find(false) is some(id) {
    proof unlisted_is_on_cycle(nodes, is_listed, [id])
    fail :cycle(id)
  }

  (order, proof_only(ranks))
}

fn children_by_parent(nodes: [Node]) -> List<List<Int>> {
  proved require has_known_parents(nodes)
  claim lists_children(nodes, result) and every siblings in result { is_rising(siblings) }

  var children = List.filled(nodes.size, List<Int>())
  for id, node in nodes {
    invariant every parent, siblings in children {
      every child in siblings { 0 <= child < id and nodes[child].parent == parent }
    }

    invariant every siblings in children { is_rising(siblings) }

    if node.parent is some(parent) { children[parent].push(id) }
  }

  children
}

fn weigh_branches(
  nodes: [Node],
  children: [List<Int>],
  order: [Int],
  ranks: ProofOnly<List<Int>>,
) -> List<Int> {
  proved require is_ranked(nodes, ranks) and is_in_rank_order(order, ranks)
  proved require lists_children(nodes, children) and has_usable_weights(nodes)
  claim adds_up(nodes, children, result) and every weight in result { weight >= 0 }

  var weights = List.filled(nodes.size, 0)
  spec var held = nodes.map(node => node.weight)
  for at, id in order {
    invariant every done in 0..nodes.size {
      if ranks[done] < at {
        weights[done] == nodes[done].weight + weight_of(children[done], weights)
      }
    }

    invariant is_passed_up_to(nodes, ranks, weights, held, at)

    proof passing_up(nodes, children, ranks, weights, held, id)
    spec held = gathered(held, children[id], id)
    weights[id] = nodes[id].weight + children[id].sum(child => weights[child])
  }

  weights
}

fn sort_children(edit children: [List<Int>], weights: [Int]) {
  proved require every siblings in children {
    every id in siblings { 0 <= id < weights.size }
  }

  proved require every weight in weights { weight >= 0 }
  proved require every siblings in children { is_rising(siblings) }
  claim every siblings in children { has_ties_by_id(siblings, weights) }
  claim every id, siblings in children {
    is_permutation(siblings, (old children)[id]) and is_heaviest_first(siblings, weights)
  }

  for edit siblings in children { sort_heaviest_first(edit siblings, weights) }
}

fn sort_heaviest_first(edit ids: [Int], weights: [Int]) {
  proved require every id in ids { 0 <= id < weights.size and weights[id] >= 0 }
  proved require is_rising(ids)
  claim is_permutation(ids, old ids) and is_heaviest_first(ids, weights)
  claim has_ties_by_id(ids, weights)

  ids.sort_by(id => -weights[id])
}

// The claims are written in terms of these definitions.

pub spec fn is_weighted_tree(nodes: [Node]) -> Bool {
  nodes.size >= 1
    and has_usable_weights(nodes)
    and has_known_parents(nodes)
    and has_no_second_root(nodes)
    and every id in 0..nodes.size { not is_own_ancestor(nodes, id) }
}

pub spec fn TreeError.is_true_of(self, nodes: [Node]) -> Bool {
  match self {
    :empty => nodes.size == 0
    :negative_weight(id) => 0 <= id < nodes.size and nodes[id].weight < 0
    :too_heavy => nodes.sum(node => max(node.weight, 0)) > Int.max_value()
    :unknown_parent(id) => nodes.get(id)?.parent is some(parent) and not 0 <= parent < nodes.size
    :two_roots(a, b) =>
      0 <= a < b < nodes.size and nodes[a].parent is none and nodes[b].parent is none
    :cycle(id) => is_own_ancestor(nodes, id)
  }
}

spec fn has_usable_weights(nodes: [Node]) -> Bool {
  (every node in nodes { node.weight >= 0 }) and nodes.sum(node => node.weight) <= Int.max_value()
}

spec fn has_no_second_root(nodes: [Node]) -> Bool {
  every a in 0..nodes.size {
    every b in 0..a { nodes[a].parent is not none or nodes[b].parent is not none }
  }
}

spec fn is_own_ancestor(nodes: [Node], id: Int) -> Bool {
  0 <= id < nodes.size and any steps in 1..=nodes.size { leads_up(nodes, id, steps, id) }
}

// Whether going to the parent `steps` times leads from `id` to `top`.
spec fn leads_up(nodes: [Node], id: Int, steps: Int, top: Int) -> Bool {
  if steps <= 0 { return id == top }
  0 <= id < nodes.size
    and nodes[id].parent is some(parent)
    and leads_up(nodes, parent, steps - 1, top)
}

pub spec fn Tree.has(self, id: Int) -> Bool { 0 <= id < @nodes.size }

// Whether `id` is `top` or lies below it, going by the parents that the caller gave.
pub spec fn Tree.is_within(self, id: Int, top: Int) -> Bool {
  decreases if @has(id) { @nodes.size - @ranks[id] } else { 0 }

  @has(id) and (id == top or (@nodes[id].parent is some(parent) and @is_within(parent, top)))
}

// Whether `way` starts at a child of `top`, and goes from child to child until it ends at `id`.
pub spec fn Tree.leads_down(self, top: Int, way: [Int], id: Int) -> Bool {
  (way.last() else top) == id and every at, child in way {
    @has(child)
      and @is_within(id, child)
      and @nodes[child].parent == if at == 0 { top } else { way[at - 1] }
  }
}

// Whether `id` lies below `top`.
pub spec fn Tree.is_below(self, id: Int, top: Int) -> Bool { id != top and @is_within(id, top) }

// Whether `id` can't be shown without showing `other` too.
pub spec fn Tree.comes_out_with(self, other: Int, id: Int, is_hidden: fn(Int) -> Bool) -> Bool {
  any on_way in 0..@nodes.size {
    @is_within(id, on_way) and @comes_out_beside(other, on_way, is_hidden)
  }
}

// The same for a sibling. Either it can't stay lumped, or it's the only hidden one that can.
pub spec fn Tree.comes_out_beside(self, other: Int, id: Int, is_hidden: fn(Int) -> Bool) -> Bool {
  @are_siblings(other, id)
    and (not @may_be_lumped_beside(other, id) or every third in 0..@nodes.size {
      third == other or not @may_be_lumped_beside(third, id) or not is_hidden(third)
    })
}

pub spec fn Tree.may_be_lumped_beside(self, other: Int, shown: Int) -> Bool {
  @are_siblings(other, shown)
    and other != shown
    and @branch_weights[other] <= @branch_weights[shown]
}

pub spec fn Tree.are_siblings(self, a: Int, b: Int) -> Bool {
  @has(a) and @has(b) and @nodes[a].parent == @nodes[b].parent
}

// Where a node is among its parent's children.
pub spec fn Tree.position_of(self, id: Int) -> Int {
  claim if @has(id) and @nodes[id].parent is some(parent) { @children[parent].get(result) == id }

  if @has(id) and @nodes[id].parent is some(parent) { @children[parent].find(id) else 0 } else { 0 }
}

// How many of these nodes have `id` in their branch.
pub spec fn Tree.branches_holding(self, tops: [Int], id: Int) -> Int {
  tops.count(top => @is_within(id, top))
}

// What the nodes in a branch weigh, going by the weights that the caller gave.
pub spec fn Tree.weight_within(self, top: Int) -> Int {
  range_list(0, @nodes.size).sum(id => if @is_within(id, top) { @nodes[id].weight } else { 0 })
}

// How many nodes there are in a branch.
pub spec fn Tree.size_within(self, top: Int) -> Int {
  range_list(0, @nodes.size).count(id => @is_within(id, top))
}

spec fn has_known_parents(nodes: [Node]) -> Bool {
  every node in nodes {
    if node.parent is some(parent) { 0 <= parent < nodes.size }
  }
}

spec fn is_ranked(nodes: [Node], ranks: [Int]) -> Bool {
  ranks.size == nodes.size and has_known_parents(nodes) and every id, node in nodes {
    0 <= ranks[id] < nodes.size and if node.parent is some(parent) { ranks[id] < ranks[parent] }
  }
}

spec fn is_in_rank_order(order: [Int], ranks: [Int]) -> Bool {
  (every rank, id in order { 0 <= id < ranks.size and ranks[id] == rank })
    and every id, rank in ranks { 0 <= rank < order.size and order[rank] == id }
}

// Each node is listed once under its parent, and nowhere else.
spec fn lists_children(nodes: [Node], children: [List<Int>]) -> Bool {
  children.size == nodes.size
    and has_known_parents(nodes)
    and (every id, siblings in children {
      every child in siblings { 0 <= child < nodes.size and nodes[child].parent == id }
    })
    and every id, node in nodes {
      if node.parent is some(parent) { children[parent].count_of(id) == 1 }
    }
}

pub spec fn weight_of(ids: [Int], weights: [Int]) -> Int { ids.sum(id => weights.get(id) else 0) }

spec fn adds_up(nodes: [Node], children: [List<Int>], weights: [Int]) -> Bool {
  children.size == nodes.size and weights.size == nodes.size and every id, node in nodes {
    weights[id] == node.weight + weight_of(children[id], weights)
  }
}

spec fn is_heaviest_first(ids: [Int], weights: [Int]) -> Bool {
  (every id in ids { 0 <= id < weights.size }) and every later in 0..ids.size {
    every earlier in 0..later { weights[ids[earlier]] >= weights[ids[later]] }
  }
}

spec fn has_ties_by_id(ids: [Int], weights: [Int]) -> Bool {
  every later in 0..ids.size {
    every earlier in 0..later {
      weights.get(ids[earlier]) != weights.get(ids[later]) or ids[earlier] < ids[later]
    }
  }
}

spec fn is_rising(ids: [Int]) -> Bool {
  every later in 0..ids.size {
    every earlier in 0..later { ids[earlier] < ids[later] }
  }
}
