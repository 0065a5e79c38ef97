// Facts about parts, for the proofs of the code that uses them.

part of part

pub spec fn Part.includes(self, position: Int) -> Bool {
  @scope is not :group(cut) or cut.lumps(position)
}

// How many of the part's children come before a position.
pub spec fn Part.before(self, position: Int) -> Int {
  if @scope is :group(cut) { cut.before(position) } else { position }
}

proof fn Part.ordering(self, a: Int, b: Int) {
  claim if a <= b { @before(a) + Int(a < b and @includes(a)) <= @before(b) }
  claim if b <= a { @before(b) + Int(b < a and @includes(b)) <= @before(a) }

  if @scope is :group(cut) { cut.ordering(a, b) }
}

// A part's children are as they'd be if it were a whole node.
pub spec fn Part.has_listed_children(self, tree: Tree) -> Bool {
  children = @children(tree)
  @is_of(tree)
    and children.size == tree.children[@node].size - @skipped()
    and @skipped() >= 0
    and every child in children {
      tree.has(child) and tree.nodes[child].parent == @node and tree.branch_weights[child] >= 0
    }
}

pub proof fn Part.listing_children(self, tree: Tree) {
  require @is_of(tree)
  claim @has_listed_children(tree)

  tree.none_is_negative(@node)
  if @scope is :group(cut) { cut.placing(tree, @node) }
}

pub proof fn Part.placing_children(self, tree: Tree) {
  require @is_of(tree)

  spec all = tree.children[@node]

  claim @children(tree).size == @before(all.size) == all.size - @skipped() and @skipped() >= 0
  claim every at, child in @children(tree) {
    position = tree.position_of(child)
    all.get(position) == child and @includes(position) and @before(position) == at
  }

  if @scope is :group(cut) { cut.placing(tree, @node) }
}

// The cut shows the part's first `rest` children, but for the one at `heaviest`.
pub spec fn Part.is_cut_at(self, tree: Tree, cut: Cut, heaviest: Int, rest: Int) -> Bool {
  @allows(tree, :lumping(cut))
    and width_of(tree, @node, :lumping(cut)) - @skipped() == rest <= @children(tree).size
    and every at in 0..rest {
      at == heaviest or @shows_child(tree, :lumping(cut), @children(tree)[at])
    }
}

proof fn Part.cutting(self, tree: Tree, cut: Cut, heaviest: Int, rest: Int) {
  spec children = @children(tree)

  require @is_of(tree), 0 <= heaviest < rest < children.size
  require tree.branch_weights[children[heaviest]] == tree.branch_weights[children[rest - 1]]
  require cut.heaviest == tree.position_of(children[heaviest])
  require cut.rest == tree.position_of(children[rest])
  require if @scope is :group(outer) {
    identical(cut.revealed, outer.revealed)
  } else {
    cut.revealed.is_new()
  }

  claim @is_cut_at(tree, cut, heaviest, rest)

  all = tree.children[@node]
  last = tree.position_of(children[rest - 1])
  @placing_children(tree)
  prove every at in cut.heaviest..all.size {
    cut.lumps(at) or tree.branch_weights[all[at]] == tree.branch_weights[all[cut.heaviest]]
  } by {
    @ordering(last, at)
    @ordering(at, cut.rest)
  }

  prove every at in 0..rest {
    at == heaviest or @shows_child(tree, :lumping(cut), children[at])
  } by {
    @ordering(tree.position_of(children[at]), cut.rest)
  }
}

pub proof fn Part.weighs(self, tree: Tree) {
  require @is_of(tree)
  claim @weight == @own_weight(tree) + weight_of(@children(tree), tree.branch_weights)
  claim @weight == @tops(tree).sum(top => tree.weight_within(top))
  claim 0 <= @own_weight(tree) <= @weight

  @listing_children(tree)
}

pub proof fn Part.counts(self, tree: Tree) {
  require @is_of(tree)
  claim @size(tree) == @own_boxes() + @children(tree).sum(child => tree.size_within(child))
  claim 1 <= @size(tree) <= tree.nodes.size

  @listing_children(tree)
  tree.branch_counts(@node)
  if @scope is :group(cut) {
    tree.branch_counts(@children(tree)[0])
    whole = Part.branch(tree, @node)
    whole.dividing(tree, cut)
    prove whole.shown(tree, :lumping(cut)).sum(top => tree.size_within(top)) >= 0
    prove @children(tree)[1..].sum(top => tree.size_within(top)) >= 0
  }
}

pub proof fn Part.holds_once(self, tree: Tree, id: Int) {
  require @is_of(tree), tree.has(id)
  claim tree.branches_holding(@tops(tree), id) == Int(@holds(tree, id))

  if @scope is :group(cut) { tree.branch_splits(id, @node) }
}

pub proof fn root_is_all(tree: Tree) {
  spec whole = Part.branch(tree, tree.root)

  claim whole.is_of(tree) and whole.size(tree) == tree.nodes.size
  claim tree.weight_within(tree.root) == tree.nodes.sum(node => node.weight)
  claim every id in 0..tree.nodes.size { whole.holds(tree, id) }

  tree.root_counts_all()
}

pub spec fn Part.shown(self, tree: Tree, opening: Opening) -> [Int] {
  :lumping(cut) = opening else return @children(tree)
  @shown_by(tree, cut)
}

spec fn Part.shown_by(self, tree: Tree, cut: Cut) -> [Int] {
  opaque

  children = tree.children.get(@node) else return []
  children.filter(
    child => @includes(tree.position_of(child)) and not cut.lumps(tree.position_of(child))
  )
}

// Each of a part's children is either shown or lumped.
pub proof fn Part.dividing(self, tree: Tree, cut: Cut) {
  require @is_of(tree), @allows(tree, :lumping(cut))
  claim is_permutation(@children(tree), @shown(tree, :lumping(cut)) + lumped_by(tree, @node, cut))
}

proof fn Part.placing_shown(self, tree: Tree, cut: Cut) {
  require @is_of(tree), @allows(tree, :lumping(cut))

  spec all = tree.children[@node]
  spec shown = @shown(tree, :lumping(cut))

  claim shown.size == @before(all.size) - cut.before(all.size) == cut.skipped() - @skipped()
  claim every position, child in all {
    if @includes(position) and not cut.lumps(position) {
      shown.get(@before(position) - cut.before(position)) == child
    }
  }

  prove every position in 0..all.size {
    @before(position + 1) - cut.before(position + 1)
      == @before(position)
        - cut.before(position)
        + Int(@includes(position) and not cut.lumps(position))
  } by {
    cut.stepping(position)
  }

  filter_places(
    all,
    child => @includes(tree.position_of(child)) and not cut.lumps(tree.position_of(child)),
    position => @before(position) - cut.before(position),
  )
}

// The shown children start with those before `rest`, and the others were revealed.
proof fn Part.showing_first(self, tree: Tree, cut: Cut) {
  require @is_of(tree), @allows(tree, :lumping(cut))

  spec shown = @shown(tree, :lumping(cut))
  spec heaviest = @before(cut.heaviest)
  spec rest = @before(cut.rest)
  spec outside = @revealed()

  claim 0 <= heaviest < rest <= @children(tree).size and rest - 1 <= shown.size
  claim every at in 0..rest - 1 { shown[at] == @children(tree)[at + Int(at >= heaviest)] }
  claim cut.revealed.below(cut.rest) >= outside.below(cut.rest)
  claim shown.size - (rest - 1)
    == cut.revealed.size() - cut.revealed.below(cut.rest) - outside.size() + outside.below(cut.rest)

  count = tree.children[@node].size
  @placing_children(tree)
  @placing_shown(tree, cut)
  @ordering(0, cut.heaviest)
  @ordering(cut.heaviest, cut.rest)
  cut.revealed.including(outside, 0, cut.rest)
  cut.revealed.including(outside, cut.rest, count)
  prove every at in 0..rest - 1 { shown.get(at) == @children(tree)[at + Int(at >= heaviest)] } by {
    position = tree.position_of(@children(tree)[at + Int(at >= heaviest)])
    @ordering(position, cut.heaviest)
    @ordering(position, cut.rest)
  }
}

proof fn Part.showing_revealed(self, tree: Tree, cut: Cut, position: Int) {
  require @is_of(tree), @allows(tree, :lumping(cut)), 0 <= position < tree.children[@node].size

  spec outside = @revealed()
  spec added = cut.revealed.below(position)
    - outside.below(position)
    - (cut.revealed.below(cut.rest) - outside.below(cut.rest))

  require cut.revealed.holds(position), not outside.holds(position), added >= 0

  claim @shown(tree, :lumping(cut)).get(@before(cut.rest) - 1 + added)
    == tree.children[@node][position]

  @placing_shown(tree, cut)
  if position < cut.rest { cut.revealed.including(outside, position + 1, cut.rest) }
}

// `ids` has just the children that an opening shows, heaviest first.
pub spec fn Part.shows_just(self, tree: Tree, opening: Opening, ids: [Int]) -> Bool {
  (every id in ids { @shows_child(tree, opening, id) })
    and (every id in 0..tree.nodes.size { not @shows_child(tree, opening, id) or ids.has(id) })
    and every at in 1..ids.size {
      tree.branch_weights[ids[at - 1]] >= tree.branch_weights[ids[at]]
    }
}

pub spec fn Part.shows_child(self, tree: Tree, opening: Opening, id: Int) -> Bool {
  tree.has(id)
    and tree.nodes[id].parent == @node
    and (opening is not :lumping(cut) or not cut.lumps(tree.position_of(id)))
    and (@scope is not :group(group) or group.lumps(tree.position_of(id)))
}

pub proof fn Part.showing(self, tree: Tree, opening: Opening) {
  require @is_of(tree), @allows(tree, opening)
  claim @shows_just(tree, opening, @shown(tree, opening))
  claim @shown(tree, opening).size + Int(opening is :lumping(_))
    == width_of(tree, @node, opening) - @skipped()

  @listing_children(tree)
  if opening is :lumping(cut) { @placing_shown(tree, cut) }
  all = tree.children[@node]
  tree.children_are_placed(@node)
  tree.keeping_order(@node, child => @shows_child(tree, opening, child))
  prove @shown(tree, opening) == all.filter(child => @shows_child(tree, opening, child))
}

// A group holds a node just if it lumps the child that the node is under.
pub proof fn lumping_holds(tree: Tree, parent: Int, cut: Cut, child: Int, id: Int) {
  require tree.has(parent), is_fair(tree, parent, cut)
  require tree.has(child), tree.nodes[child].parent == parent, tree.is_within(id, child)
  claim (tree.branches_holding(lumped_by(tree, parent, cut), id) > 0)
    == cut.lumps(tree.position_of(child))

  tree.branch_splits(id, parent)
}

pub proof fn Part.holding(self, tree: Tree, id: Int) {
  require @is_of(tree), tree.has(id)
  claim if @scope is :group(cut) {
    (not @holds(tree, id) or tree.is_below(id, @node)) and every child in 0..tree.nodes.size {
      if tree.nodes[child].parent == @node and tree.is_within(id, child) {
        @holds(tree, id) == cut.lumps(tree.position_of(child))
      }
    }
  } else {
    @holds(tree, id) == tree.is_within(id, @node)
  }

  if @scope is :group(cut) {
    tree.branch_splits(id, @node)
    prove every child in 0..tree.nodes.size {
      if tree.nodes[child].parent == @node and tree.is_within(id, child) {
        @holds(tree, id) == cut.lumps(tree.position_of(child))
      }
    } by {
      lumping_holds(tree, @node, cut, child, id)
    }
  }
}

// How many nodes there are below these.
pub spec fn room_below(tree: Tree, ids: [Int]) -> Int {
  ids.sum(id => tree.size_within(id)) - ids.size
}

proof fn having_room_below(tree: Tree, ids: [Int]) {
  require every id in ids { tree.has(id) }
  claim room_below(tree, ids) >= 0

  prove every id in ids { tree.size_within(id) >= 1 } by { tree.branch_counts(id) }
}
