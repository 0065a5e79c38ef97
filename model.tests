// The spec's rules, written the slow and obvious way. They read only the caller's own list of nodes
// and the summaries, and share no code with the package.

import ./summary_tree { Node, Summary, Tree }

fn children_of(nodes: [Node], id: Int) -> List<Int> {
  List.filled_by(nodes.size, child => child).filter(child => nodes[child].parent == id)
}

fn branch_of(nodes: [Node], id: Int) -> List<Int> {
  [id] + children_of(nodes, id).flat_map(child => branch_of(nodes, child))
}

fn weight_of(nodes: [Node], ids: [Int]) -> Int { ids.sum(id => nodes[id].weight) }

fn branch_weight(nodes: [Node], id: Int) -> Int { weight_of(nodes, branch_of(nodes, id)) }

fn is_never_lighter(nodes: [Node], shown: [Int], lumped: [Int]) -> Bool {
  shown.all(a => lumped.all(b => branch_weight(nodes, a) >= branch_weight(nodes, b)))
}

pub fn expect_rules_hold(nodes: [Node], tree: Tree, summary: Summary) {
  // The nodes that each box stands for, not counting those that are hidden below them.
  tops = summary.boxes.map(box => match box.contents {
    :opened(id) | :folded(id) => [id]
    :others(others) => others.siblings(tree)
  })

  var placed = List<Int>()
  for at, box in summary.boxes {
    is_open = box.contents is :opened(_)
    members = if is_open { tops[at] } else { tops[at].flat_map(id => branch_of(nodes, id)) }
    expect box.members(tree).sorted() == members.sorted()
    expect box.weight == weight_of(nodes, members)
    placed.extend(members)

    // A box hangs from the one that has its nodes' parent.
    if box.parent is some(above) {
      expect above < at
      expect summary.boxes[above].contents is :opened(parent)
        and tops[at].all(id => nodes[id].parent == parent)
    } else {
      expect at == 0 and tops[at].all(id => nodes[id].parent is none)
    }

    if box.contents is :others(others) {
      expect others.count == tops[at].size and others.count >= 2
      for other_at, other in summary.boxes {
        if other_at == at or other.parent != box.parent { continue }
        expect other.contents is not :others(_) and other_at < at
        expect is_never_lighter(nodes, tops[other_at], tops[at])
      }
    }
  }

  expect placed.sorted() == List.filled_by(nodes.size, id => id)
  expect summary.boxes.sum(box => box.weight) == nodes.sum(node => node.weight)
}
