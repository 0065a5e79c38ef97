// Facts about parts and plans, for the proofs of the code that uses them.

part of plan

// `position`, for numbers of any size.
pub spec fn Part.place_of(self, at: Int) -> Int {
  if at == 0 and @group is some(cut) { cut.heaviest } else { at + @skipped() }
}

// A part's children are as they'd be if it were a whole node.
pub spec fn Part.has_listed_children(self, tree: Tree) -> Bool {
  children = @children(tree)
  @is_of(tree)
    and children.size == tree.children[@node].size - @skipped()
    and every at, child in children {
      child == tree.children[@node][@place_of(at)]
        and tree.has(child)
        and tree.nodes[child].parent == @node
        and tree.branch_weights[child] >= 0
    }
}

pub proof fn Part.listing_children(self, tree: Tree) {
  require @is_of(tree)
  claim @has_listed_children(tree)

  tree.none_is_negative(@node)
}

pub proof fn Part.placing_children(self, tree: Tree) {
  require @is_of(tree)
  claim every at, child in @children(tree) { tree.position_of(child) == @place_of(at) }

  // A child is listed only once, so that's where it's found.
  prove every at, child in @children(tree) { tree.position_of(child) == @place_of(at) } by {
    tree.child_is_at(@node, @place_of(at))
  }
}

pub proof fn Part.weighs(self, tree: Tree) {
  require @is_of(tree)
  claim @weight == @own_weight(tree) + weight_of(@children(tree), tree.branch_weights)
  claim @weight == @tops(tree).sum(top => tree.weight_within(top))
  claim 0 <= @own_weight(tree) <= @weight

  @listing_children(tree)
  tree.branches_weigh(@tops(tree))
}

pub proof fn Part.counts(self, tree: Tree) {
  require @is_of(tree)
  claim @size(tree) == @own_boxes() + @children(tree).sum(child => tree.size_within(child))
  claim 1 <= @size(tree) <= tree.nodes.size

  @listing_children(tree)
  tree.branch_counts(@node)
  if @group is some(cut) {
    children = tree.children[@node]
    tree.branch_counts(children[cut.heaviest])
    cut_divides(children, cut.heaviest, cut.rest)
    prove shown_among(children, cut.heaviest, cut.rest).sum(top => tree.size_within(top)) >= 0
    prove children[cut.rest..].sum(top => tree.size_within(top)) >= 0
  }
}

pub proof fn Part.holds_once(self, tree: Tree, id: Int) {
  require @is_of(tree), tree.has(id)
  claim tree.branches_holding(@tops(tree), id) == Int(@holds(tree, id))

  if @group is some(cut) {
    tree.branch_splits(id, @node)
    cut_divides(tree.children[@node], cut.heaviest, cut.rest)
  }
}

pub proof fn root_is_all(tree: Tree) {
  spec whole = Part.branch(tree, tree.root)

  claim whole.is_of(tree) and whole.size(tree) == tree.nodes.size
  claim tree.weight_within(tree.root) == tree.nodes.sum(node => node.weight)
  claim every id in 0..tree.nodes.size { whole.holds(tree, id) }

  tree.root_counts_all()
}

pub spec fn shown_among(ids: [Int], heaviest: Int, rest: Int) -> [Int] {
  if 0 <= heaviest < rest <= ids.size { ids[..heaviest] + ids[heaviest + 1..rest] } else { [] }
}

proof fn cut_divides(ids: [Int], heaviest: Int, rest: Int) {
  require 0 <= heaviest < rest <= ids.size
  claim is_permutation(ids, shown_among(ids, heaviest, rest) + ([ids[heaviest]] + ids[rest..]))
}

pub spec fn Part.shown(self, tree: Tree, lumping: Cut?) -> [Int] {
  cut = lumping else return @children(tree)
  shown_among(@children(tree), max(cut.heaviest - @skipped(), 0), cut.rest - @skipped())
}

// Each of a part's children is either shown or lumped.
pub proof fn Part.dividing(self, tree: Tree, cut: Cut) {
  require @is_of(tree), @allows(tree, cut)
  claim is_permutation(@children(tree), @shown(tree, cut) + lumped_by(tree, @node, cut))

  children = @children(tree)
  (heaviest, rest) = (max(cut.heaviest - @skipped(), 0), cut.rest - @skipped())
  prove lumped_by(tree, @node, cut) == [children[heaviest]] + children[rest..]
}

// `ids` has just the children that a cut shows, heaviest first.
pub spec fn Part.shows_just(self, tree: Tree, lumping: Cut?, ids: [Int]) -> Bool {
  (every id in ids { @shows_child(tree, lumping, id) })
    and (every id in 0..tree.nodes.size { not @shows_child(tree, lumping, id) or ids.has(id) })
    and every at in 1..ids.size {
      tree.branch_weights[ids[at - 1]] >= tree.branch_weights[ids[at]]
    }
}

pub spec fn Part.shows_child(self, tree: Tree, lumping: Cut?, id: Int) -> Bool {
  tree.has(id)
    and tree.nodes[id].parent == @node
    and (lumping is not some(cut) or not cut.lumps(tree.position_of(id)))
    and (@group is not some(group) or group.lumps(tree.position_of(id)))
}

pub proof fn Part.showing(self, tree: Tree, lumping: Cut?) {
  require @is_of(tree), @allows(tree, lumping)
  claim @shows_just(tree, lumping, @shown(tree, lumping))

  @placing_children(tree)
  shown = @shown(tree, lumping)
  prove every id in 0..tree.nodes.size {
    if @shows_child(tree, lumping, id) { shown.has(id) }
  } by {
    at = max(tree.position_of(id) - @skipped(), 0)
    prove @children(tree)[at] == id
  }
}

// All that a plan shows is in its part, so the part's node doesn't hang from any of it.
pub proof fn Plan.stays_within(self, tree: Tree, id: Int) {
  require @is_of(tree), tree.has(id), @cuts.has(id) or @shows(tree, id)
  decreases tree.nodes.size - tree.rank_of(id)
  claim tree.rank_of(id) <= tree.rank_of(@part.node)

  if id != @part.node and tree.nodes[id].parent is some(parent) { @stays_within(tree, parent) }
}

pub proof fn Plan.starting(self, tree: Tree) {
  require @part.is_of(tree), @is_one_box()
  claim @is_of(tree) and @has_box_for(tree, @part) and @size(tree) == 1

  sum_differs_at(range_list(0, tree.nodes.size), @part.node, id => @width(tree, id), _ => 0)
}

pub proof fn Plan.splitting_one(self, tree: Tree, before: Plan, split: Part, lumping: Cut?) {
  require before.is_of(tree), before.has_box_for(tree, split), split.allows(tree, lumping)
  require @part == before.part, @cuts.has(split.node), @cuts[split.node] == lumping
  require every id in 0..tree.nodes.size {
    id == split.node or @cuts.get(id) == before.cuts.get(id)
  }

  claim @is_of(tree) and @shows_more(tree, before, split, lumping)
  claim @size(tree)
    == before.size(tree)
      + width_of(tree, split.node, lumping)
      - split.skipped()
      - 1
      + split.own_boxes()

  before.stays_within(tree, split.node)
  prove tree.nodes[@part.node].parent != split.node
  sum_differs_at(
    range_list(0, tree.nodes.size),
    split.node,
    id => @width(tree, id),
    id => before.width(tree, id),
  )
}

// The plan shows what an earlier one did, and the children that a new cut takes out of hiding.
pub spec fn Plan.shows_more(self, tree: Tree, before: Plan, split: Part, lumping: Cut?) -> Bool {
  every id in 0..tree.nodes.size {
    if split.shows_child(tree, lumping, id) {
      @shows(tree, id)
        and not @cuts.has(id)
        and not before.shows(tree, id)
        and not before.cuts.has(id)
    } else {
      @shows(tree, id) == before.shows(tree, id)
    }
  }
}

pub spec fn Plan.is_same_as(self, tree: Tree, other: Plan) -> Bool {
  @part == other.part and every id in 0..tree.nodes.size { @cuts.get(id) == other.cuts.get(id) }
}

pub proof fn Plan.matching(self, tree: Tree, other: Plan) {
  require other.is_of(tree), @is_same_as(tree, other)
  claim @is_of(tree) and @size(tree) == other.size(tree)
  claim every id in 0..tree.nodes.size { @shows(tree, id) == other.shows(tree, id) }

  sum_same(range_list(0, tree.nodes.size), id => @width(tree, id), id => other.width(tree, id))
}

// The plan is an earlier one, less the cuts in the branch of `top`.
pub spec fn Plan.folds(self, tree: Tree, before: Plan, top: Int) -> Bool {
  @part == before.part and every id in 0..tree.nodes.size {
    if tree.is_within(id, top) { not @cuts.has(id) } else { @cuts.get(id) == before.cuts.get(id) }
  }
}

pub proof fn Plan.folding(self, tree: Tree, before: Plan, top: Int) {
  require before.is_of(tree), before.shows(tree, top), @folds(tree, before, top)
  claim @is_of(tree) and @shows(tree, top)
  claim every id in 0..tree.nodes.size {
    tree.is_within(id, top) or @shows(tree, id) == before.shows(tree, id)
  }

  before.stays_within(tree, top)
  if tree.is_within(@part.node, top) { tree.ranks_rise(@part.node, top) }
  if tree.nodes[top].parent is some(parent) and tree.is_within(parent, top) {
    tree.ranks_rise(parent, top)
  }
}

// A group holds a node just if it lumps the child that the node is under.
proof fn lumping_holds(tree: Tree, parent: Int, cut: Cut, child: Int, id: Int) {
  require tree.has(parent), is_fair(tree, parent, cut)
  require tree.has(child), tree.nodes[child].parent == parent, tree.is_within(id, child)
  claim (tree.branches_holding(lumped_by(tree, parent, cut), id) > 0)
    == cut.lumps(tree.position_of(child))

  children = tree.children[parent]
  tree.branch_splits(id, parent)
  cut_divides(children, cut.heaviest, cut.rest)
  if cut.lumps(tree.position_of(child)) {
    prove lumped_by(tree, parent, cut).has(child)
  } else {
    prove shown_among(children, cut.heaviest, cut.rest).has(child)
  }
}

proof fn Part.holding(self, tree: Tree, id: Int) {
  require @is_of(tree), tree.has(id)
  claim if @group is some(cut) {
    (not @holds(tree, id) or tree.is_below(id, @node)) and every child in 0..tree.nodes.size {
      if tree.nodes[child].parent == @node and tree.is_within(id, child) {
        @holds(tree, id) == cut.lumps(tree.position_of(child))
      }
    }
  } else {
    @holds(tree, id) == tree.is_within(id, @node)
  }

  if @group is some(cut) {
    tree.branch_splits(id, @node)
    prove every child in 0..tree.nodes.size {
      if tree.nodes[child].parent == @node and tree.is_within(id, child) {
        @holds(tree, id) == cut.lumps(tree.position_of(child))
      }
    } by {
      lumping_holds(tree, @node, cut, child, id)
    }
  }
}

// The plan is an earlier one, but for a parent that hid this child, and now shows more children.
spec fn Plan.takes_out(self, tree: Tree, before: Plan, parent: Int, child: Int) -> Bool {
  @part == before.part and @cuts.has(parent) and every other in 0..tree.nodes.size {
    (if before.shows(tree, other) {
      @shows(tree, other)
    } else {
      not @shows(tree, other)
        or tree.comes_out_beside(other, child, third => before.hides(tree, third))
    })
      and (@cuts.get(other) == before.cuts.get(other)
        or (other == parent
          and (not before.cuts.has(parent)
            or (before.cuts[parent] is some(cut) and cut.lumps(tree.position_of(child))))))
  }
}

proof fn Plan.revealing_more(
  self,
  tree: Tree,
  start: Plan,
  before: Plan,
  parent: Int,
  child: Int,
  id: Int,
) {
  require before.is_of(tree),
    before.only_reveals(tree, start, id),
    @takes_out(tree, before, parent, child)
  require tree.has(child), tree.nodes[child].parent == parent, tree.is_within(id, child)
  claim @only_reveals(tree, start, id)

  tree.within_parent(id, child)
  if before.cuts.has(parent) and before.cuts[parent] is some(cut) {
    lumping_holds(tree, parent, cut, child, id)
  }
}
