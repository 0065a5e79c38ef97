// The hierarchy that's summarized. It's checked once, and then knows what each branch weighs.
//
// A node's id is its position in the list that the tree was made from. Its branch is the node
// itself and everything below it.

// The weight is the node's own, and leaves out its children's. Only the root has no parent.
pub data Node { parent: Int?, weight: Int }

// The numbers are ids.
pub type TreeError =
  | empty
  | negative_weight(Int)
  | too_heavy
  | unknown_parent(Int)
  | two_roots(Int, Int)
  | cycle(Int)

TreeError is Shown {
  fn text(self) -> Text {
    match self {
      :empty => "the tree has no nodes"
      :negative_weight(id) => "node {id} has a negative weight"
      :too_heavy => "the weights add up to more than {Int.max_value()}"
      :unknown_parent(id) => "the parent of node {id} isn't in the tree"
      :two_roots(first, second) => "nodes {first} and {second} both have no parent"
      :cycle(id) => "node {id} is its own ancestor"
    }
  }
}

pub type Tree {
  pub readonly nodes: List<Node>,
  pub readonly root: Int,
  // Each node's children, with the heaviest branch first. Those that tie are in order of id.
  pub readonly children: List<List<Int>>,
  pub readonly branch_weights: List<Int>,
}

// The nodes may be in any order, so a child can come before its parent.
pub fn Tree.new(nodes: [Node]) -> Tree fails TreeError {
  check_weights(nodes)
  check_parents(nodes)
  order = bottom_up(nodes)
  root = order.last() else fail :empty

  var children = children_by_parent(nodes)
  branch_weights = weigh_branches(nodes, children, order)
  for edit siblings in children { siblings.sort_by_int(id => -branch_weights[id]) }
  Tree { nodes, root, children, branch_weights }
}

pub fn Tree.total_weight(self) -> Int { @branch_weights[@root] }

// Returns the ids of these nodes, followed by those of all the nodes below them.
internal fn Tree.branch_members(self, tops: [Int]) -> List<Int> {
  var members = copy tops, at = 0
  while at < members.size {
    members.extend(@children[members[at]])
    at += 1
  }

  members
}

// Once this has passed, no sum of some of the weights can overflow.
fn check_weights(nodes: [Node]) fails TreeError {
  var total = 0
  for id, node in nodes {
    if node.weight < 0 { fail :negative_weight(id) }
    total = total.checked_add(node.weight) else fail :too_heavy
  }
}

fn check_parents(nodes: [Node]) fails TreeError {
  var root: Int? = none
  for id, node in nodes {
    if node.parent is some(parent) {
      if not 0 <= parent < nodes.size { fail :unknown_parent(id) }
    } else {
      if root is some(first) { fail :two_roots(first, id) }
      root = id
    }
  }
}

// Lists the ids so that each comes before its parent's.
fn bottom_up(nodes: [Node]) -> List<Int> fails TreeError {
  var unlisted_children = List.filled(nodes.size, 0)
  for node in nodes {
    if node.parent is some(parent) { unlisted_children[parent] += 1 }
  }

  var order = List<Int>(), is_listed = List.filled(nodes.size, false)
  for start in 0..nodes.size {
    var id = start
    while not is_listed[id] and unlisted_children[id] == 0 {
      order.push(id)
      is_listed[id] = true
      id = nodes[id].parent else break
      unlisted_children[id] -= 1
    }
  }

  // The nodes of a cycle wait for each other, and those that only hang from one have been listed.
  if is_listed.find(false) is some(id) { fail :cycle(id) }
  order
}

fn children_by_parent(nodes: [Node]) -> List<List<Int>> {
  var children = List.filled(nodes.size, List<Int>())
  for id, node in nodes {
    if node.parent is some(parent) { children[parent].push(id) }
  }

  children
}

fn weigh_branches(nodes: [Node], children: [List<Int>], order: [Int]) -> List<Int> {
  var weights = List.filled(nodes.size, 0)
  for id in order {
    weights[id] = nodes[id].weight + children[id].sum(child => weights[child])
  }

  weights
}
