// Summaries, and how one is laid out from a plan. Nothing here depends on the plan being a good
// one, so a mistake in the search can't lose a node or any weight.

import ./tree { Tree }

// The numbers are the ids of the tree's nodes.
pub type Contents =
  | opened(Int)     // Just this node. Its children are in the boxes under this one.
  | folded(Int)     // This node and all that's below it. A leaf is always folded.
  | others(Others)  // Two or more siblings, and all that's below them.

// The parent is a position in the summary's boxes. Only the first box has none.
pub data SummaryBox { parent: Int?, weight: Int, contents: Contents }

// A box comes after its parent. Siblings are next to each other, with the heaviest branch first and
// the others group last.
pub type Summary { pub readonly boxes: List<SummaryBox> }

// `count` of the children of the node `parent`. There may be very many, so they aren't listed.
pub type Others { pub readonly parent: Int, pub readonly count: Int, cut: Cut }

// Which of a node's children are lumped, by their positions in `Tree.children`: the one at
// `heaviest`, and all from `rest` on. Any that lie between those two have to tie with the first.
pub data Cut { heaviest: Int, rest: Int } where 0 <= heaviest < rest

// The nodes to open, each with its cut, or with none if all of its children are shown.
pub type Plan = Map<Int, Cut?>

internal fn lay_out(tree: Tree, plan: Plan) -> Summary {
  var boxes: List<SummaryBox> = [folded_box(tree, tree.root, none)], at = 0
  while at < boxes.size {
    if boxes[at].contents is :folded(id) and plan.get(id) is some(cut) {
      boxes[at].contents = :opened(id)
      boxes[at].weight = tree.nodes[id].weight
      boxes.append(child_boxes(tree, id, cut, at))
    }

    at += 1
  }

  Summary { boxes }
}

fn folded_box(tree: Tree, id: Int, parent: Int?) -> SummaryBox {
  SummaryBox { parent, weight: tree.branch_weights[id], contents: :folded(id) }
}

// Returns the boxes that go under the node `id`, whose own box is at the position `at`.
fn child_boxes(tree: Tree, id: Int, lumping: Cut?, at: Int) -> List<SummaryBox> {
  require lumping is not some(cut) or is_fair(tree, id, cut)

  children = tree.children[id]
  cut = lumping else return children.map(child => folded_box(tree, child, at))

  shown = children[..cut.heaviest] + children[cut.heaviest + 1..cut.rest]
  var boxes = shown.map(child => folded_box(tree, child, at))

  // Subtracting takes no longer when a million siblings are lumped.
  weight = tree.branch_weights[id] - tree.nodes[id].weight - boxes.sum(box => box.weight)
  others = Others { parent: id, count: children.size - shown.size, cut }
  boxes.push(SummaryBox { parent: at, weight, contents: :others(others) })
  boxes
}

// Whether a cut lumps at least two children, and leaves out none that's lighter than those.
fn is_fair(tree: Tree, id: Int, cut: Cut) -> Bool {
  children = tree.children[id]
  cut.rest < children.size
    and tree.branch_weights[children[cut.heaviest]] == tree.branch_weights[children[cut.rest - 1]]
}

// How evenly the weight is spread, in bits. That's 0 if it's all in one box or there is none, and
// log2(n) if n boxes have equal shares.
pub fn Summary.entropy(self) -> F64 {
  total = @boxes.sum(box => box.weight)
  var bits = 0.0
  for box in @boxes { bits += entropy_term(box.weight, total) }
  bits
}

// What one box adds to a summary's entropy.
internal fn entropy_term(weight: Int, total: Int) -> F64 {
  if weight == 0 { return 0.0 }
  F64(weight) / F64(total) * (F64(total) / F64(weight)).log2()
}

// Returns the ids of the siblings that were lumped, heaviest first. `tree` has to be the one that
// was summarized.
pub fn Others.siblings(self, tree: Tree) -> List<Int> {
  children = tree.children[@parent]
  [children[@cut.heaviest]] + children[@cut.rest..]
}

// Returns the ids of all the nodes in this box. `tree` has to be the one that was summarized.
pub fn SummaryBox.members(self, tree: Tree) -> List<Int> {
  match @contents {
    :opened(id) => [id]
    :folded(id) => tree.branch_members([id])
    :others(others) => tree.branch_members(others.siblings(tree))
  }
}
