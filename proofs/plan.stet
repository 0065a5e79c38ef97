// Facts about plans, for the proofs of the code that uses them.

part of plan

// All that a plan shows is in its part, so the part's node doesn't hang from any of it.
pub proof fn Plan.stays_within(self, tree: Tree, id: Int) {
  require @is_of(tree), tree.has(id), @opened.has(id) or @shows(tree, id)
  decreases tree.nodes.size - tree.rank_of(id)
  claim tree.rank_of(id) <= tree.rank_of(@part.node)

  if id != @part.node and tree.nodes[id].parent is some(parent) { @stays_within(tree, parent) }
}

pub proof fn Plan.starting(self, tree: Tree) {
  require @part.is_of(tree), @is_one_box()
  claim @is_of(tree) and @has_box_for(tree, @part) and @size(tree) == 1

  sum_differs_at(range_list(0, tree.nodes.size), @part.node, id => @width(tree, id), _ => 0)
}

pub proof fn Plan.splitting_one(self, tree: Tree, before: Plan, split: Part, opening: Opening) {
  require before.is_of(tree), before.has_box_for(tree, split), split.allows(tree, opening)
  require @part == before.part, @opened.has(split.node), @opened[split.node] == opening
  require every id in 0..tree.nodes.size {
    id == split.node or @opened.get(id) == before.opened.get(id)
  }

  claim @is_of(tree) and @shows_more(tree, before, split, opening)
  claim @size(tree)
    == before.size(tree)
      + width_of(tree, split.node, opening)
      - split.skipped()
      - 1
      + split.own_boxes()

  before.stays_within(tree, split.node)
  prove tree.nodes[@part.node].parent != split.node
  sum_differs_at(
    range_list(0, tree.nodes.size),
    split.node,
    id => @width(tree, id),
    id => before.width(tree, id),
  )
}

// The plan shows what an earlier one did, and the children that a new opening takes out of hiding.
pub spec fn Plan.shows_more(self, tree: Tree, before: Plan, split: Part, opening: Opening) -> Bool {
  every id in 0..tree.nodes.size {
    if split.shows_child(tree, opening, id) {
      @shows(tree, id)
        and not @opened.has(id)
        and not before.shows(tree, id)
        and not before.opened.has(id)
    } else {
      @shows(tree, id) == before.shows(tree, id)
    }
  }
}

pub spec fn Plan.is_same_as(self, tree: Tree, other: Plan) -> Bool {
  @part == other.part and every id in 0..tree.nodes.size { @opened.get(id) == other.opened.get(id) }
}

pub proof fn Plan.matching(self, tree: Tree, other: Plan) {
  require other.is_of(tree), @is_same_as(tree, other)
  claim @is_of(tree) and @size(tree) == other.size(tree)
  claim every id in 0..tree.nodes.size { @shows(tree, id) == other.shows(tree, id) }

  sum_same(range_list(0, tree.nodes.size), id => @width(tree, id), id => other.width(tree, id))
}

pub proof fn Plan.folding(self, tree: Tree, before: Plan, top: Int) {
  require before.is_of(tree), before.shows(tree, top), @folds(tree, before, top)
  claim @is_of(tree) and @shows(tree, top)
  claim every id in 0..tree.nodes.size {
    tree.is_within(id, top) or @shows(tree, id) == before.shows(tree, id)
  }

  before.stays_within(tree, top)
  if tree.nodes[top].parent is some(parent) and tree.is_within(parent, top) {
    tree.ranks_rise(parent, top)
  }
}

// The plan is an earlier one, but for a parent that hid this child, and now shows more children.
spec fn Plan.takes_out(self, tree: Tree, before: Plan, parent: Int, child: Int) -> Bool {
  @part == before.part and @opened.has(parent) and every other in 0..tree.nodes.size {
    (if before.shows(tree, other) {
      @shows(tree, other)
    } else {
      not @shows(tree, other)
        or tree.comes_out_beside(other, child, third => before.hides(tree, third))
    })
      and (@opened.get(other) == before.opened.get(other)
        or (other == parent
          and (not before.opened.has(parent)
            or (before.opened[parent] is :lumping(cut) and cut.lumps(tree.position_of(child))))))
  }
}

proof fn Plan.taking_out(
  self,
  tree: Tree,
  before: Plan,
  parent: Int,
  child: Int,
  was: Cut,
  opening: Opening,
) {
  spec position = tree.position_of(child)

  require before.is_of(tree), parent == before.part.node or before.shows(tree, parent)
  require tree.has(child), tree.nodes[child].parent == parent
  require if before.opened.has(parent) {
    before.opened[parent] == :lumping(was)
  } else {
    every at in 0..tree.children[parent].size { was.lumps(at) }
  }

  require was.lumps(position), was.keeps_all_it_can(tree, parent, position, opening)
  require if opening is :lumping(cut) {
    is_fair(tree, parent, cut) and not cut.lumps(position) and cut.narrows(was)
  }

  require @part == before.part, @opened.has(parent), @opened[parent] == opening
  require every id in 0..tree.nodes.size {
    id == parent or @opened.get(id) == before.opened.get(id)
  }

  claim @is_of(tree) and @shows(tree, child) and @takes_out(tree, before, parent, child)

  before.stays_within(tree, parent)
  prove tree.nodes[@part.node].parent != parent

  prove every other in 0..tree.nodes.size { not before.shows(tree, other) or @shows(tree, other) }
  prove @is_of(tree) and @shows(tree, child)
  prove every third in 0..tree.nodes.size {
    if tree.may_be_lumped_beside(third, child) and before.hides(tree, third) {
      was.may_stay(tree, parent, tree.position_of(third), position)
    }
  } by {
    before.part.holding(tree, third)
  }

  prove every other in 0..tree.nodes.size {
    if @shows(tree, other) and not before.shows(tree, other) {
      tree.comes_out_beside(other, child, third => before.hides(tree, third))
    }
  } by {
    prove tree.nodes[other].parent == parent and was.lumps(tree.position_of(other))
  }
}

proof fn Plan.revealing_more(
  self,
  tree: Tree,
  start: Plan,
  before: Plan,
  parent: Int,
  child: Int,
  id: Int,
) {
  require before.is_of(tree),
    before.only_reveals(tree, start, id),
    @takes_out(tree, before, parent, child)
  require tree.has(child), tree.nodes[child].parent == parent, tree.is_within(id, child)
  require before.opened.get(parent) == start.opened.get(parent)
  claim @only_reveals(tree, start, id)

  tree.within_parent(id, child)
  if before.opened.has(parent) and before.opened[parent] is :lumping(cut) {
    lumping_holds(tree, parent, cut, child, id)
  }
}

// Each part that's left to split is a box of the plan. It's one of those chosen, or it was hidden.
spec fn Plan.is_showing_all(self, tree: Tree, start: Plan, chosen: [Int], pending: [Part]) -> Bool {
  @is_of(tree)
    and @only_splits(tree, start, chosen)
    and @has_boxes_for(tree, pending)
    and every part in pending {
      chosen.has(part.node) or not (start.shows(tree, part.node) or start.opened.has(part.node))
    }
}

spec fn adds_branches_of(tree: Tree, others: [Part], ids: [Int], parts: [Part]) -> Bool {
  parts.size == others.size + ids.size
    and room_in(tree, parts) == room_in(tree, others) + room_below(tree, ids)
    and every at, part in parts {
      if at < others.size {
        identical(part, others[at])
      } else {
        part.node == ids[at - others.size] and part.scope is :branch and part.is_of(tree)
      }
    }
}

proof fn Plan.showing_children(
  self,
  tree: Tree,
  start: Plan,
  chosen: [Int],
  before: Plan,
  others: [Part],
  split: Part,
  pending: [Part],
) {
  spec children = split.children(tree)

  require before.is_showing_all(tree, start, chosen, others + [split])
  require children.size >= 1, adds_branches_of(tree, others, children, pending)
  require @part == before.part, @opened.has(split.node), @opened[split.node] is :all_shown
  require every id in 0..tree.nodes.size {
    id == split.node or @opened.get(id) == before.opened.get(id)
  }

  claim @is_showing_all(tree, start, chosen, pending)
  claim @size(tree) + room_in(tree, pending) == before.size(tree) + room_in(tree, others + [split])
  claim 0 <= room_in(tree, pending) < room_in(tree, others + [split])

  split.counts(tree)
  split.placing_children(tree)
  @splitting_one(tree, before, split, :all_shown)

  prove every child in children { split.shows_child(tree, :all_shown, child) }
  prove @only_splits(tree, start, chosen)
  prove every part in pending { @has_box_for(tree, part) }
  prove @has_boxes_for(tree, pending)
  prove every part in pending { part.size(tree) >= 1 } by { part.counts(tree) }
}
