// How the part that's on show is divided into boxes.

part proofs/plan

import ./cut { Cut, Opening, is_fair, lumped_by, opens_fairly, width_of }
import ./part { Part, lumping_holds, room_below, room_in }
import ./tree { Tree }

pub data Plan {
  part: Part,
  // The nodes whose children are on show. Any other node that has a box is folded. If the part is a
  // group, its node is always here, though it has no box.
  opened: Map<Int, Opening>,
}

// The plan that has all of a part in one box.
internal fn Plan.new(part: Part) -> Plan {
  claim result.part == part and result.is_one_box()

  var opened = Map<Int, Opening>()
  if part.scope is :group(cut) { opened[part.node] = :lumping(cut) }
  Plan { part, opened }
}

// Splits the boxes that the plan has for these parts, until each of their nodes has its own.
internal fn Plan.show_all(edit self, tree: Tree, parts: [Part]) {
  proved require @is_of(tree) and @has_boxes_for(tree, parts)
  claim @is_of(tree) and @only_splits(tree, old self, parts.map(part => part.node))
  claim @size(tree) == (old self).size(tree) + room_in(tree, parts)

  spec nodes = parts.map(part => part.node)
  var pending = copy parts
  while pending.pop() is some(part) {
    invariant @is_showing_all(tree, old self, nodes, pending)
    invariant @size(tree) + room_in(tree, pending) == (old self).size(tree) + room_in(tree, parts)
    decreases (room_in(tree, pending), pending.size)

    proof part.counts(tree)
    proof part.listing_children(tree)
    count = part.child_count(tree)
    if count == 0 { continue }
    spec before = self
    spec others = pending
    @opened[part.node] = :all_shown
    for at in 0..count {
      invariant adds_branches_of(tree, others, part.children(tree)[..at], pending)

      pending.push(Part.branch(tree, part.child(tree, at)))
    }

    proof @showing_children(tree, old self, nodes, before, others, part, pending)
  }
}

// Makes one box of the branch of `top`. `within` lists the opened nodes there, which the caller can
// find without going through those that are hidden.
internal fn Plan.fold(edit self, tree: Tree, top: Int, within: [Int]) {
  proved require @is_of(tree) and @shows(tree, top)
  proved require every id in 0..tree.nodes.size {
    within.has(id) == (@opened.has(id) and tree.is_within(id, top))
  }

  claim @is_of(tree) and @folds(tree, old self, top)

  for at, done in within {
    invariant @part == old @part and every id in 0..tree.nodes.size {
      if within[..at].has(id) {
        not @opened.has(id)
      } else {
        @opened.get(id) == (old self).opened.get(id)
      }
    }

    _ = @opened.swap_remove(done)
  }

  proof @folding(tree, old self, top)
}

// Gives a box to each node on a way down from the part's node.
internal fn Plan.show(edit self, tree: Tree, way: [Int]) {
  spec id = way.last() else (old @part).node

  proved require @is_of(tree) and @part.has_way(tree, way, id)
  claim @is_of(tree) and @shows(tree, id) and @only_reveals(tree, old self, id)

  var parent = @part.node
  for at, child in way {
    // The plan is a whole one all along, since each child is shown after its parent.
    invariant @is_of(tree) and @only_reveals(tree, old self, id)
    invariant every other in 0..tree.nodes.size {
      tree.rank_of(other) > tree.rank_of(parent)
        or @opened.get(other) == (old self).opened.get(other)
    }

    invariant if at == 0 {
      parent == @part.node
    } else {
      parent == way[at - 1] and @shows(tree, parent)
    }

    spec before = self
    @show_child(tree, parent, child)
    proof @revealing_more(tree, old self, before, parent, child, id)
    parent = child
  }
}

fn Plan.show_child(edit self, tree: Tree, parent: Int, child: Int) {
  proved require @is_of(tree) and (parent == @part.node or @shows(tree, parent))
  proved require tree.has(child) and tree.nodes[child].parent == parent
  proved require parent != @part.node
    or @part.scope is not :group(group)
    or group.lumps(tree.position_of(child))
  claim @is_of(tree) and @shows(tree, child) and @takes_out(tree, old self, parent, child)

  proof @stays_within(tree, parent)

  // Opening a folded parent starts from all of its children in one group.
  so_far = @opened.get(parent) else Opening.lumping(Cut.of_all())
  :lumping(hidden) = so_far else return
  position = tree.find_child(parent, child)
  if not hidden.has(position) { return }
  opening = hidden.without(tree, parent, position)
  spec made = opening
  spec was = hidden
  @opened[parent] = opening
  proof @taking_out(tree, old self, parent, child, was, made)
}

// The claims are written in terms of these definitions.

// Each opening is fair, and is reached from the top of the part.
pub spec fn Plan.is_of(self, tree: Tree) -> Bool {
  @part.is_of(tree)
    and (@part.scope is :branch
      or (@opened.has(@part.node) and @part.allows(tree, @opened[@part.node])))
    and every id in 0..tree.nodes.size {
      if @opened.has(id) {
        opens_fairly(tree, id, @opened[id]) and (id == @part.node or @shows(tree, id))
      }
    }
}

pub spec fn Plan.is_one_box(self) -> Bool {
  every id: Int {
    if id == @part.node and @part.scope is :group(cut) {
      @opened.has(id) and @opened[id] == :lumping(cut)
    } else {
      not @opened.has(id)
    }
  }
}

// Whether a node gets a box of its own.
pub spec fn Plan.shows(self, tree: Tree, id: Int) -> Bool {
  if not tree.has(id) { return false }
  if id == @part.node { return @part.scope is :branch }
  parent = tree.nodes[id].parent else return false
  position = tree.position_of(id)
  @opened.has(parent)
    and (@opened[parent] is not :lumping(cut) or not cut.lumps(position))
    and (parent != @part.node or @part.scope is not :group(group) or group.lumps(position))
}

pub spec fn Plan.hides(self, tree: Tree, id: Int) -> Bool {
  @part.holds(tree, id) and not @shows(tree, id)
}

// Whether the plan has all of a part in one box, and nothing else in it.
pub spec fn Plan.has_box_for(self, tree: Tree, part: Part) -> Bool {
  part.is_of(tree) and match part.scope {
    :branch => @shows(tree, part.node) and not @opened.has(part.node)
    :group(cut) => @opened.has(part.node) and @opened[part.node] == :lumping(cut)
  }
}

// Whether it has a different box for each of these.
pub spec fn Plan.has_boxes_for(self, tree: Tree, parts: [Part]) -> Bool {
  every at, part in parts {
    @has_box_for(tree, part) and every earlier in 0..at { parts[earlier].node != part.node }
  }
}

// Whether the plan shows and opens all that an earlier one did, and changes only how these nodes
// and hidden ones are opened.
pub spec fn Plan.only_splits(self, tree: Tree, before: Plan, split: [Int]) -> Bool {
  @part == before.part and every id in 0..tree.nodes.size {
    (not before.shows(tree, id) or @shows(tree, id))
      and (not before.opened.has(id) or @opened.has(id))
      and if (before.shows(tree, id) or before.opened.has(id)) and not split.has(id) {
        @opened.get(id) == before.opened.get(id)
      }
  }
}

// Whether the plan is an earlier one, less the opened nodes in the branch of `top`.
pub spec fn Plan.folds(self, tree: Tree, before: Plan, top: Int) -> Bool {
  @part == before.part and every id in 0..tree.nodes.size {
    if tree.is_within(id, top) {
      not @opened.has(id)
    } else {
      @opened.get(id) == before.opened.get(id)
    }
  }
}

// Whether the plan shows all that an earlier one did, and only more where that hid `id`.
pub spec fn Plan.only_reveals(self, tree: Tree, before: Plan, id: Int) -> Bool {
  @part == before.part and every other in 0..tree.nodes.size {
    (if before.shows(tree, other) {
      @shows(tree, other)
    } else {
      not @shows(tree, other) or tree.comes_out_with(other, id, third => before.hides(tree, third))
    })
      and (@opened.get(other) == before.opened.get(other)
        or (@opened.has(other) and before.hides_under(tree, other, id)))
  }
}

// Whether `id` is below a node that the plan doesn't open, or in that node's others group.
pub spec fn Plan.hides_under(self, tree: Tree, parent: Int, id: Int) -> Bool {
  if not @opened.has(parent) { return tree.is_below(id, parent) }
  @opened[parent] is :lumping(cut) and tree.branches_holding(lumped_by(tree, parent, cut), id) > 0
}

// How many boxes the plan makes.
pub spec fn Plan.size(self, tree: Tree) -> Int {
  @part.own_boxes() - @part.skipped() + range_list(0, tree.nodes.size).sum(id => @width(tree, id))
}

// How many boxes a node's children take, counting one for each that isn't in the part.
pub spec fn Plan.width(self, tree: Tree, id: Int) -> Int {
  if @opened.has(id) { width_of(tree, id, @opened[id]) } else { 0 }
}
