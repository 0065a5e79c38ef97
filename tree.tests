import ./helpers { Sprouts, grow, tree_of }

test "a branch weighs what all of its nodes do, in whatever order they come" {
  tree = tree_of([(3, 5), (2, 7), (none, 1), (2, 0), (3, 4)])
  expect tree.root == 2 and tree.total_weight() == 17
  expect tree.branch_weights.value == [5, 7, 17, 9, 4]
}

test "children are listed heaviest branch first, and then by id" {
  tree = tree_of([(none, 0), (0, 3), (0, 1), (0, 3), (2, 8)])
  expect tree.children[0] == [2, 1, 3]
}

test "each child is found where it's listed, however many tie" (sprouts: Sprouts) {
  tree = Tree.new(grow(sprouts, each(0, 1, 65_535)))
  for parent, children in tree.children {
    for at, child in children { expect tree.find_child(parent, child) == at }
  }
}

test "there's a way down to just the nodes in a branch" {
  tree = tree_of([(3, 5), (2, 7), (none, 1), (2, 0), (3, 4)])
  expect tree.way_down(2, 4) == [3, 4]
  expect tree.way_down(3, 3) == []
  expect tree.way_down(3, each(1, 2)) is none
}

test "the weights may add up to the largest Int, and no more" {
  expect tree_of([(none, Int.max_value() - 1), (0, 1)]).total_weight() == Int.max_value()
  expect tree_of([(none, Int.max_value()), (0, 1)]) fails :too_heavy
}

test "what isn't a weighted tree is refused" {
  expect tree_of([]) fails :empty
  expect tree_of([(none, 1), (0, -1)]) fails :negative_weight(1)
  expect tree_of([(none, 1), (each(-1, 2), 1)]) fails :unknown_parent(1)
  expect tree_of([(none, 1), (0, 1), (none, 1)]) fails :two_roots(0, 2)
  expect tree_of([(0, 1)]) fails :cycle(0)
}

test "a cycle is reported by a node that's on it" {
  expect tree_of([(none, 1), (2, 1), (3, 1), (2, 1)]) fails :cycle(2)
}

test "each refusal says what's wrong" {
  expect "{TreeError.empty}" == "the tree has no nodes"
  expect "{TreeError.negative_weight(4)}" == "node 4 has a negative weight"
  expect "{TreeError.too_heavy}" == "the weights add up to more than 9223372036854775807"
  expect "{TreeError.unknown_parent(4)}" == "the parent of node 4 isn't in the tree"
  expect "{TreeError.two_roots(0, 4)}" == "nodes 0 and 4 both have no parent"
  expect "{TreeError.cycle(4)}" == "node 4 is its own ancestor"
}

fn reaches_a_root(nodes: [Node], start: Int) -> Bool {
  var id = start
  for _ in nodes {
    node = nodes.get(id) else return false
    id = node.parent else return true
  }

  false
}

test "of all the ways to link four nodes, just the trees are accepted" {
  // -1 stands for no parent, and 4 for one that doesn't exist.
  links = [each(-1..5), each(-1..5), each(-1..5), each(-1..5)]
  nodes = links.map(link => Node { parent: if link < 0 { none } else { link }, weight: 1 })
  has_one_root = nodes.count(node => node.parent is none) == 1
  if has_one_root and [0, 1, 2, 3].all(id => reaches_a_root(nodes, id)) {
    expect Tree.new(nodes).total_weight() == 4
  } else {
    expect Tree.new(nodes) fails _
  }
}
