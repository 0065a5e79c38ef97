// Summaries, and how one is laid out from a plan. Nothing here depends on the plan being a good
// one, so a mistake in the search can't lose a node or any weight.

part proofs/summary

import ./plan { Cut, Part, Plan, is_fair }
import ./tree { Tree, weight_of }

// The numbers are the ids of the tree's nodes.
pub type Contents =
  | opened(Int)     // Just this node. Its children are in the boxes under this one.
  | folded(Int)     // This node and all that's below it. A leaf is always folded.
  | others(Others)  // Two or more siblings, and all that's below them.

// The parent is a position in the summary's boxes. The boxes at the top have none. A box shares its
// own tree, and no other module can make or change one, so it can't be read with another.
pub type SummaryBox {
  pub readonly parent: Int?,
  pub readonly weight: Int,
  pub readonly contents: Contents,
  internal readonly source: Frozen<Tree>,
}
  claim @contents.is_of(@source)

SummaryBox is Equal {
  fn equals(self, other: Self) -> Bool {
    @parent == other.parent and @weight == other.weight and @contents == other.contents
  }
}

// A box comes after its parent. Siblings are next to each other, with the heaviest branch first and
// the others group last.
pub type Summary { pub readonly boxes: List<SummaryBox>, part: Part }
  claim @boxes.size >= 1 and keeps_the_rules(@boxes[0].tree(), @part, @boxes)
  claim is_in_order(@boxes[0].tree(), @boxes)

Summary is Equal {
  fn equals(self, other: Self) -> Bool { @boxes == other.boxes }
}

// `count` of the children of the node `parent`. There may be very many, so they aren't listed.
pub type Others {
  pub readonly parent: Int,
  pub readonly count: Int,
  cut: Cut,
  source: Frozen<Tree>,
}
  claim @source.has(@parent) and @cut.rest < @source.children[@parent].size

// A cut only means something in its own tree, so this compares the siblings, without copying them.
Others is Equal {
  fn equals(self, other: Self) -> Bool {
    ours = @source.children[@parent]
    theirs = other.source.children[other.parent]
    @parent == other.parent
      and ours[@cut.heaviest] == theirs[other.cut.heaviest]
      and ours[@cut.rest..] == theirs[other.cut.rest..]
  }
}

internal fn lay_out(tree: Tree, plan: Plan) -> Summary {
  proved require plan.is_of(tree)
  claim result.is_of(tree, plan.part) and result.boxes.size == plan.size(tree)

  source = Frozen.of(tree)
  var boxes = top_boxes(source, plan), at = 0
  while at < boxes.size {
    // The boxes are a whole summary all along, and each pass only opens one of them.
    invariant keeps_the_rules(tree, plan.part, boxes)
    invariant is_in_order(tree, boxes) and every box in boxes { box.above() < at }

    if boxes[at].contents is :folded(id) and plan.cuts.get(id) is some(cut) {
      under = child_boxes(source, Part.branch(tree, id), cut, at)
      opened = SummaryBox {
        parent: boxes[at].parent,
        weight: tree.nodes[id].weight,
        contents: :opened(id),
        source,
      }

      proof opening_keeps_the_rules(tree, plan.part, boxes, at, id, opened, under)
      proof opening_keeps_the_order(tree, boxes, at, id, opened, under)
      boxes[at] = opened
      boxes.append(under)
    }

    at += 1
  }

  Summary { boxes, part: plan.part }
}

// Returns the boxes that have no parent, before any is opened.
fn top_boxes(tree: Frozen<Tree>, plan: Plan) -> List<SummaryBox> {
  proved require plan.is_of(tree)
  claim keeps_the_rules(tree, plan.part, result) and is_in_order(tree, result)

  part = plan.part
  if part.group is none { return [folded_box(tree, part.node, none)] }
  child_boxes(tree, part, plan.cuts[part.node], none)
}

fn folded_box(tree: Frozen<Tree>, id: Int, parent: Int?) -> SummaryBox {
  SummaryBox { parent, weight: tree.branch_weights[id], contents: :folded(id), source: tree }
}

// Returns the boxes for a part's children, to go under the box at the position `parent`.
fn child_boxes(tree: Frozen<Tree>, part: Part, lumping: Cut?, parent: Int?) -> List<SummaryBox> {
  proved require part.is_of(tree) and part.allows(tree, lumping)
  claim are_child_boxes(tree, part, parent, result) and is_in_order(tree, result)

  shown = part.shown_children(tree, lumping)
  var boxes = shown.map(child => folded_box(tree, child, parent))
  cut = lumping else return boxes

  // Subtracting takes no longer when a million siblings are lumped.
  weight = part.weight - part.own_weight(tree) - boxes.sum(box => box.weight)
  others = Others {
    parent: part.node,
    count: part.child_count(tree) - shown.size,
    cut,
    source: tree,
  }

  boxes.push(SummaryBox { parent, weight, contents: :others(others), source: tree })
  boxes
}

// How evenly the weight is spread, in bits. That's 0 if it's all in one box or there is none, and
// log2(n) if n boxes have equal shares.
pub fn Summary.entropy(self) -> F64 {
  total = @boxes.sum(box => box.weight)

  // This is Kahan's sum. Each step makes up for the last one's rounding, which would else pile up.
  var bits = 0.0, excess = 0.0
  for box in @boxes {
    term = entropy_term(box.weight, total) - excess
    sum = bits + term
    excess = (sum - bits) - term
    bits = sum
  }

  bits
}

// What one box adds to a summary's entropy.
fn entropy_term(weight: Int, total: Int) -> F64 {
  if weight == 0 { return 0.0 }
  F64(weight) / F64(total) * (F64(total) / F64(weight)).log2()
}

// Returns the ids of the siblings that were lumped, heaviest first.
pub fn Others.siblings(self) -> List<Int> {
  claim never panics
  claim result == @lumped(@tree())

  children = @source.children[@parent]
  [children[@cut.heaviest]] + children[@cut.rest..]
}

// Returns the ids of all the nodes in this box.
pub fn SummaryBox.members(self) -> List<Int> {
  claim never panics
  claim every id in 0..@tree().nodes.size { result.count_of(id) == @times_holding(@tree(), id) }
  claim every id in result { @tree().has(id) }

  match @contents {
    :opened(id) => [id]
    :folded(id) => @source.branch_members([id])
    :others(others) => @source.branch_members(others.siblings())
  }
}

// The part of the tree that a box stands for. For an opened node, that's its whole branch.
internal fn SummaryBox.part(self) -> Part {
  claim result.is_of(@tree()) and result.tops(@tree()) == @tops(@tree())

  match @contents {
    :opened(id) | :folded(id) => Part.branch(@source, id)
    :others(others) => Part { node: others.parent, group: others.cut, weight: @weight }
  }
}

// Reads back the plan that a summary was laid out from. Keeping it would take too much memory.
internal fn Summary.plan(self) -> Plan {
  claim result.is_of(@tree()) and result.part == @part and result.size(@tree()) == @boxes.size

  var cuts = Map<Int, Cut?>()
  if @part.group is not none { cuts[@part.node] = none }
  for box in @boxes {
    if box.contents is :opened(id) { cuts[id] = none }
  }

  for box in @boxes {
    if box.contents is :others(others) { cuts[others.parent] = others.cut }
  }

  Plan { part: @part, cuts }
}

// Returns the box at a position, and all those that are under it.
internal fn Summary.boxes_within(self, position: Int) -> List<SummaryBox> {
  proved require 0 <= position < @boxes.size

  var is_within = List<Bool>(), found = List<SummaryBox>()
  for at, box in @boxes {
    is_within.push(at == position or (box.parent is some(above) and is_within[above]))
    if is_within[at] { found.push(box) }
  }

  found
}

// The tree that was summarized.
pub spec fn Summary.tree(self) -> Tree { @boxes[0].tree() }
pub spec fn SummaryBox.tree(self) -> Tree { @source.value }
pub spec fn Others.tree(self) -> Tree { @source.value }

// The part of that tree that's on show.
internal spec fn Summary.on_show(self) -> Part { @part }

internal spec fn Summary.is_of(self, tree: Tree, part: Part) -> Bool {
  identical(@tree(), tree) and @part == part
}

spec fn Contents.is_of(self, tree: Tree) -> Bool {
  match self {
    :opened(id) | :folded(id) => tree.has(id)
    :others(others) => identical(others.tree(), tree)
  }
}

// The spec's rules. They go by the parents and weights that the caller gave.

pub spec fn keeps_the_rules(tree: Tree, part: Part, boxes: [SummaryBox]) -> Bool {
  are_read_from(tree, boxes)
    and places_each_node_once(tree, part, boxes)
    and weighs_exactly(tree, part, boxes)
    and follows_the_tree(tree, part, boxes)
    and has_one_others_per_parent(boxes)
    and lumps_the_lightest(tree, boxes)
    and is_well_formed(tree, boxes)
}

// What those rules come to when the part is the whole tree.
pub spec fn covers_the_tree(tree: Tree, boxes: [SummaryBox]) -> Bool {
  (every id in 0..tree.nodes.size { boxes.sum(box => box.times_holding(tree, id)) == 1 })
    and boxes.sum(box => box.weight) == tree.nodes.sum(node => node.weight)
}

// It's this tree's nodes that `members` and `siblings` list.
pub spec fn are_read_from(tree: Tree, boxes: [SummaryBox]) -> Bool {
  every box in boxes { identical(box.tree(), tree) }
}

pub spec fn places_each_node_once(tree: Tree, part: Part, boxes: [SummaryBox]) -> Bool {
  every id in 0..tree.nodes.size {
    boxes.sum(box => box.times_holding(tree, id)) == Int(part.holds(tree, id))
  }
}

pub spec fn weighs_exactly(tree: Tree, part: Part, boxes: [SummaryBox]) -> Bool {
  (every box in boxes { box.weight == box.weight_held(tree) })
    and boxes.sum(box => box.weight) == part.tops(tree).sum(top => tree.weight_within(top))
}

// Each box is at the top of the part, or hangs from an earlier one in which its nodes' parent is
// opened.
pub spec fn follows_the_tree(tree: Tree, part: Part, boxes: [SummaryBox]) -> Bool {
  every at, box in boxes {
    if box.parent is some(above) {
      0 <= above < at
        and boxes[above].contents is :opened(parent)
        and every top in box.tops(tree) { tree.has(top) and tree.nodes[top].parent == parent }
    } else if part.group is none {
      at == 0 and box.tops(tree) == [part.node]
    } else {
      every top in box.tops(tree) { tree.has(top) and tree.nodes[top].parent == part.node }
    }
  }
}

pub spec fn has_one_others_per_parent(boxes: [SummaryBox]) -> Bool {
  every later in 0..boxes.size {
    every earlier in 0..later {
      if boxes[earlier].is_others() and boxes[later].is_others() {
        boxes[earlier].parent != boxes[later].parent
      }
    }
  }
}

pub spec fn lumps_the_lightest(tree: Tree, boxes: [SummaryBox]) -> Bool {
  every shown in boxes {
    every group in boxes {
      if group.is_others() and not shown.is_others() and shown.parent == group.parent {
        is_never_lighter(tree, shown.tops(tree), group.tops(tree))
      }
    }
  }
}

// No leaf is opened, and an others group has two or more siblings, as many as it says.
pub spec fn is_well_formed(tree: Tree, boxes: [SummaryBox]) -> Bool {
  every box in boxes {
    match box.contents {
      :opened(id) => tree.has(id) and tree.children[id].size >= 1
      :folded(id) => tree.has(id)
      :others(others) => others.count >= 2 and others.count == others.lumped(tree).size
    }
  }
}

// Siblings are together, in the order of their parents' boxes. Among them, the heaviest branch is
// first and the others group is last.
pub spec fn is_in_order(tree: Tree, boxes: [SummaryBox]) -> Bool {
  every at in 1..boxes.size { may_follow(tree, boxes[at - 1], boxes[at]) }
}

spec fn may_follow(tree: Tree, earlier: SummaryBox, later: SummaryBox) -> Bool {
  if earlier.parent != later.parent { return earlier.above() < later.above() }
  not earlier.is_others()
    and (later.is_others() or is_never_lighter(tree, earlier.tops(tree), later.tops(tree)))
}

spec fn SummaryBox.above(self) -> Int { @parent else -1 }

spec fn is_never_lighter(tree: Tree, shown: [Int], lumped: [Int]) -> Bool {
  every a in shown {
    every b in lumped { tree.weight_within(a) >= tree.weight_within(b) }
  }
}

spec fn SummaryBox.is_others(self) -> Bool { @contents is :others(_) }

// The nodes that a box stands for, not counting those that are hidden below them.
pub spec fn SummaryBox.tops(self, tree: Tree) -> [Int] {
  match @contents {
    :opened(id) | :folded(id) => [id]
    :others(others) => others.lumped(tree)
  }
}

pub spec fn Others.lumped(self, tree: Tree) -> [Int] {
  children = tree.children.get(@parent) else return []
  if @cut.rest > children.size { return [] }
  [children[@cut.heaviest]] + children[@cut.rest..]
}

pub spec fn SummaryBox.times_holding(self, tree: Tree, id: Int) -> Int {
  if @contents is :opened(own) { Int(id == own) } else { tree.branches_holding(@tops(tree), id) }
}

pub spec fn SummaryBox.weight_held(self, tree: Tree) -> Int {
  if @contents is :opened(own) {
    tree.nodes.get(own)?.weight else 0
  } else {
    @tops(tree).sum(top => tree.weight_within(top))
  }
}
