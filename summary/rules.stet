// The rules that every summary keeps, as the claims on `Summary` state them. They go by the parents
// and weights that the caller gave.

part of summary

pub spec fn keeps_the_rules(tree: Tree, part: Part, boxes: [SummaryBox]) -> Bool {
  are_read_from(tree, boxes)
    and places_each_node_once(tree, part, boxes)
    and weighs_exactly(tree, part, boxes)
    and follows_the_tree(tree, part, boxes)
    and has_one_others_per_parent(boxes)
    and lumps_the_lightest(tree, boxes)
    and is_well_formed(tree, boxes)
}

// It's this tree's nodes that `members` and `siblings` list.
pub spec fn are_read_from(tree: Tree, boxes: [SummaryBox]) -> Bool {
  every box in boxes { identical(box.tree(), tree) }
}

pub spec fn places_each_node_once(tree: Tree, part: Part, boxes: [SummaryBox]) -> Bool {
  every id in 0..tree.nodes.size {
    boxes.sum(box => box.times_holding(tree, id)) == Int(part.holds(tree, id))
  }
}

pub spec fn weighs_exactly(tree: Tree, part: Part, boxes: [SummaryBox]) -> Bool {
  (every box in boxes { box.weight == box.weight_held(tree) })
    and boxes.sum(box => box.weight) == part.tops(tree).sum(top => tree.weight_within(top))
}

// Each box is at the top of the part, or hangs from an earlier one in which its nodes' parent is
// opened.
pub spec fn follows_the_tree(tree: Tree, part: Part, boxes: [SummaryBox]) -> Bool {
  every at, box in boxes {
    if box.parent is some(above) {
      0 <= above < at
        and boxes[above].contents is :opened(parent)
        and every top in box.tops(tree) { tree.has(top) and tree.nodes[top].parent == parent }
    } else if part.scope is :branch {
      at == 0 and box.tops(tree) == [part.node]
    } else {
      every top in box.tops(tree) { tree.has(top) and tree.nodes[top].parent == part.node }
    }
  }
}

pub spec fn has_one_others_per_parent(boxes: [SummaryBox]) -> Bool {
  every later in 0..boxes.size {
    every earlier in 0..later {
      if boxes[earlier].is_others() and boxes[later].is_others() {
        boxes[earlier].parent != boxes[later].parent
      }
    }
  }
}

pub spec fn lumps_the_lightest(tree: Tree, boxes: [SummaryBox]) -> Bool {
  every shown in boxes {
    every group in boxes {
      if group.is_others() and not shown.is_others() and shown.parent == group.parent {
        is_never_lighter(tree, shown.tops(tree), group.tops(tree))
      }
    }
  }
}

// No leaf is opened, and an others group has two or more siblings, as many as it says.
pub spec fn is_well_formed(tree: Tree, boxes: [SummaryBox]) -> Bool {
  every box in boxes {
    match box.contents {
      :opened(id) => tree.has(id) and tree.children[id].size >= 1
      :folded(id) => tree.has(id)
      :others(others) => others.count >= 2 and others.count == others.lumped(tree).size
    }
  }
}

// What those rules come to when the part is the whole tree.
pub spec fn covers_the_tree(tree: Tree, boxes: [SummaryBox]) -> Bool {
  (every id in 0..tree.nodes.size { boxes.sum(box => box.times_holding(tree, id)) == 1 })
    and boxes.sum(box => box.weight) == tree.nodes.sum(node => node.weight)
}

// Siblings are together, in the order of their parents' boxes. Among them, the heaviest branch is
// first and the others group is last.
pub spec fn is_in_order(tree: Tree, boxes: [SummaryBox]) -> Bool {
  every at in 1..boxes.size { may_follow(tree, boxes[at - 1], boxes[at]) }
}

spec fn may_follow(tree: Tree, earlier: SummaryBox, later: SummaryBox) -> Bool {
  if earlier.parent != later.parent { return earlier.above() < later.above() }
  not earlier.is_others()
    and (later.is_others() or is_never_lighter(tree, earlier.tops(tree), later.tops(tree)))
}

// The rules are written in terms of these definitions.

spec fn is_never_lighter(tree: Tree, shown: [Int], lumped: [Int]) -> Bool {
  every a in shown {
    every b in lumped { tree.weight_within(a) >= tree.weight_within(b) }
  }
}

// The nodes that a box stands for, not counting those that are hidden below them.
pub spec fn SummaryBox.tops(self, tree: Tree) -> [Int] {
  match @contents {
    :opened(id) | :folded(id) => [id]
    :others(others) => others.lumped(tree)
  }
}

pub spec fn Others.lumped(self, tree: Tree) -> [Int] { lumped_by(tree, @parent, @cut) }

pub spec fn SummaryBox.times_holding(self, tree: Tree, id: Int) -> Int {
  if @contents is :opened(own) { Int(id == own) } else { tree.branches_holding(@tops(tree), id) }
}

pub spec fn SummaryBox.weight_held(self, tree: Tree) -> Int {
  if @contents is :opened(own) {
    tree.nodes.get(own)?.weight else 0
  } else {
    @tops(tree).sum(top => tree.weight_within(top))
  }
}

// A box's own node, or its group's parent.
spec fn SummaryBox.node(self) -> Int {
  match @contents {
    :opened(id) | :folded(id) => id
    :others(others) => others.parent
  }
}

spec fn SummaryBox.is_opened(self) -> Bool { @contents is :opened(_) }
spec fn SummaryBox.is_others(self) -> Bool { @contents is :others(_) }

spec fn SummaryBox.above(self) -> Int { @parent else -1 }
