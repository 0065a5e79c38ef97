// The steps that lead from a change in a plan to the change in its summary.

part of summary

internal spec fn Summary.drawn_plan(self) -> Plan { @drawn }

// Whether these are the boxes at those positions.
spec fn Summary.are_at(self, positions: [Int], boxes: [SummaryBox]) -> Bool {
  positions.size == boxes.size and every at, position in positions {
    0 <= position < @boxes.size and identical(@boxes[position], boxes[at])
  }
}

proof fn Summary.boxes_differ(self, a: Int, b: Int) {
  require 0 <= a < @boxes.size, 0 <= b < @boxes.size
  claim a == b or not is_same_box(@boxes[a], @boxes[b])

  tree = @tree()
  if is_same_box(@boxes[a], @boxes[b]) {
    prove @boxes[a].tops(tree) == @boxes[b].tops(tree)
    top = @boxes[a].tops(tree)[0]
    prove tree.is_within(top, top)
    one_box_holds(tree, @part, @boxes, a, b, top)
  }
}

spec fn is_same_box(a: SummaryBox, b: SummaryBox) -> Bool {
  a.node() == b.node() and a.is_others() == b.is_others()
}

// Following the boxes' parents finds the same branch as following the nodes' does.
proof fn Summary.hanging_within(self, position: Int, at: Int) {
  require 0 <= position < @boxes.size, 0 <= at < @boxes.size

  spec chosen = @boxes[position]
  spec box = @boxes[at]

  claim if box.parent is some(above) { 0 <= above < at }
  claim box.lies_within(chosen)
    == (at == position or (box.parent is some(above) and @boxes[above].lies_within(chosen)))

  tree = @tree()
  @boxes_differ(at, position)
  prove box.is_planned(tree, @drawn) and chosen.is_planned(tree, @drawn)
  prove if box.is_others() {
    tree.nodes[box.tops(tree)[0]].parent == box.node()
  } else {
    box.tops(tree)[0] == box.node()
  }

  if box.parent is some(above) {
    @boxes_differ(above, position)
  } else {
    @drawn.stays_within(tree, chosen.node())
    if tree.is_within(@part.node, chosen.node()) { tree.ranks_rise(@part.node, chosen.node()) }
  }
}

spec fn all_differ(boxes: [SummaryBox]) -> Bool {
  every later in 0..boxes.size {
    every earlier in 0..later { not is_same_box(boxes[earlier], boxes[later]) }
  }
}

proof fn Summary.within_differ(self, position: Int) {
  require 0 <= position < @boxes.size
  claim all_differ(@within(position))

  prove every later in 0..@boxes.size {
    every earlier in 0..later { not is_same_box(@boxes[earlier], @boxes[later]) }
  } by {
    @boxes_differ(earlier, later)
  }

  some_differ(@boxes, @boxes[position])
}

proof fn some_differ(boxes: [SummaryBox], chosen: SummaryBox) {
  require all_differ(boxes)
  decreases boxes.size
  claim all_differ(boxes.filter(box => box.lies_within(chosen)))

  if boxes.last() is some(last) {
    rest = boxes[..boxes.size - 1]
    some_differ(rest, chosen)
  }
}

proof fn Summary.box_has_part(self, box: SummaryBox) {
  require any other in @boxes { identical(other, box) }
  claim identical(box.tree(), @tree())
  claim box.part().node == box.node() and box.part().is_of(@tree())
  claim if not box.is_opened() {
    @drawn.has_box_for(@tree(), box.part())
      and box.room(@tree()) == box.part().size(@tree()) - 1
      and box.room(@tree()) >= 0
      and box.part().weight == box.weight
      and (box.part().children(@tree()).size > 0) == (box.room(@tree()) > 0)
  }

  tree = @tree()
  children = box.part().children(tree)
  box.part().counts(tree)
  box.part().weighs(tree)
  box.part().listing_children(tree)
  prove every child in children { tree.size_within(child) >= 1 } by { tree.branch_counts(child) }
  prove children.sum(child => tree.size_within(child)) >= children.size
}

// Each part is that of a closed box, which is the chosen one or is under it.
internal spec fn Summary.are_closed_within(self, position: Int, parts: [Part]) -> Bool {
  0 <= position < @boxes.size and every part in parts {
    any box in @boxes {
      box.node() == part.node and not box.is_opened() and box.lies_within(@boxes[position])
    }
  }
}

// Splitting can't make more boxes than the tree has nodes.
internal proof fn Summary.having_room(self, position: Int) {
  require 0 <= position < @boxes.size
  claim 0 <= @room_within(position) <= @tree().nodes.size - @boxes.size

  tree = @tree()
  ids = range_list(0, tree.nodes.size)
  prove every box in @boxes {
    box.room(tree) >= 0 and box.room(tree) + 1 == ids.sum(id => box.times_holding(tree, id))
  } by {
    box.counting_nodes(tree)
  }

  sum_by_rows_or_columns(
    @boxes,
    ids,
    (box, id) => box.times_holding(tree, id),
    box => box.room(tree) + 1,
    id => Int(@part.holds(tree, id)),
  )
  sum_bounds(ids, id => Int(@part.holds(tree, id)), 0, 1)
  prove @boxes.sum(box => box.room(tree)) <= tree.nodes.size - @boxes.size
}

proof fn SummaryBox.counting_nodes(self, tree: Tree) {
  require identical(@tree(), tree)
  claim @room(tree) >= 0
  claim @room(tree) + 1 == range_list(0, tree.nodes.size).sum(id => @times_holding(tree, id))

  ids = range_list(0, tree.nodes.size)
  if @contents is :opened(own) {
    sum_differs_at(ids, own, id => @times_holding(tree, id), _ => 0)
  } else {
    @part().counts(tree)
    tree.branches_count(@tops(tree), tree.nodes.size)
  }
}

// An opened box stays as it was while its node is opened at all, and others while that's unchanged.
proof fn Summary.keeping(self, plan: Plan, before: Summary, earlier: Plan, at: Int) {
  require @is_of(before.tree(), before.part), 0 <= at < before.boxes.size
  require follows_the_plan(@tree(), plan, @boxes), follows_the_plan(@tree(), earlier, before.boxes)

  spec was = before.boxes[at]

  require if was.is_opened() {
    plan.opened.has(was.node())
  } else {
    plan.opened.get(was.node()) == earlier.opened.get(was.node())
  }

  require was.is_others() or plan.shows(@tree(), was.node())

  claim @has_box_like(was)

  prove any box in @boxes { is_same_box(box, was) }
  if @boxes.find_where(box => is_same_box(box, was)) is some(found) {
    box = @boxes[found]
    prove box.weight_held(@tree()) == was.weight_held(@tree())
    prove box.weight == was.weight
  }
}

internal proof fn Summary.expanding(
  self,
  plan: Plan,
  before: Summary,
  earlier: Plan,
  position: Int,
  parts: [Part],
) {
  require @is_of(before.tree(), before.on_show()), before.are_closed_within(position, parts)
  require follows_the_plan(@tree(), plan, @boxes), follows_the_plan(@tree(), earlier, before.boxes)
  require plan.only_splits(@tree(), earlier, parts.map(part => part.node))
  claim @hides_nothing_of(before) and @keeps_all_outside(before, position)

  prove every at, was in before.boxes {
    if not was.lies_within(before.boxes[position]) { @has_box_like(was) }
  } by {
    prove was.is_opened() or every part in parts { part.node != was.node() }
    prove was.is_opened() or not parts.map(part => part.node).has(was.node())
    @keeping(plan, before, earlier, at)
  }
}

// The nodes that a plan opens in a branch are those whose boxes are opened there.
internal proof fn Summary.opening_within(self, plan: Plan, position: Int, top: Int) {
  require follows_the_plan(@tree(), plan, @boxes), 0 <= position < @boxes.size
  require @boxes[position].contents is :opened(own) and own == top
  claim plan.shows(@tree(), top)
  claim every id in 0..@tree().nodes.size {
    opens(@within(position), id) == (plan.opened.has(id) and @tree().is_within(id, top))
  }

  tree = @tree()
  plan.stays_within(tree, top)
  if tree.is_within(plan.part.node, top) { tree.ranks_rise(plan.part.node, top) }
  prove every id in 0..tree.nodes.size {
    if plan.opened.has(id) and tree.is_within(id, top) { opens(@boxes, id) }
  }
}

internal proof fn Summary.folding(
  self,
  plan: Plan,
  before: Summary,
  earlier: Plan,
  position: Int,
  top: Int,
) {
  require @is_of(before.tree(), before.on_show()), 0 <= position < before.boxes.size
  require before.boxes[position].contents is :opened(own) and own == top
  require follows_the_plan(@tree(), plan, @boxes), follows_the_plan(@tree(), earlier, before.boxes)
  require plan.folds(@tree(), earlier, top)
  claim @has_folded(top) and @keeps_all_outside(before, position)

  plan.folding(@tree(), earlier, top)
  prove @tree().is_within(top, top) and has_own_box(@boxes, top)
  prove every at, was in before.boxes {
    if not was.lies_within(before.boxes[position]) { @has_box_like(was) }
  } by {
    @keeping(plan, before, earlier, at)
  }
}

// A node that has a box of its own is in the part.
internal proof fn Summary.showing_within(self, id: Int) {
  require @tree().has(id)
  claim if @shows(id) { @on_show().holds(@tree(), id) }

  if @boxes.find_where(box => not box.is_others() and box.node() == id) is some(at) {
    prove @boxes[at].times_holding(@tree(), id) == 1
    sum_without(@boxes, at, box => box.times_holding(@tree(), id))
  }
}

internal proof fn Summary.revealing(self, plan: Plan, before: Summary, earlier: Plan, id: Int) {
  require @is_of(before.tree(), before.on_show()),
    earlier.part == before.on_show(),
    not before.shows(id)
  require follows_the_plan(@tree(), plan, @boxes), follows_the_plan(@tree(), earlier, before.boxes)
  require plan.only_reveals(@tree(), earlier, id), plan.shows(@tree(), id)
  claim @shows(id) and not opens(@boxes, id)
  claim @hides_nothing_of(before) and @keeps_all_without(before, id) and @adds_only_for(before, id)

  tree = @tree()
  prove every other in 0..tree.nodes.size { earlier.hides(tree, other) == before.hides(other) }
  prove every other in 0..tree.nodes.size {
    if tree.comes_out_with(other, id, third => earlier.hides(tree, third)) {
      tree.comes_out_with(other, id, third => before.hides(third))
    }
  }

  prove every at, was in before.boxes {
    if was.times_holding(@tree(), id) == 0 { @has_box_like(was) }
  } by {
    @keeping(plan, before, earlier, at)
  }
}
