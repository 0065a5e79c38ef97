// Which part of a tree is on show, and how it's divided into boxes.

part proofs/cut, proofs/plan

import ./position_set { PositionSet }
import ./tree { Tree, weight_of }

// Which of a node's children are lumped, by their positions in `Tree.children`: the one at
// `heaviest`, and all from `rest` on that haven't been `revealed`. Any that come after the first
// and aren't lumped have to tie with it. A cut shares its set with those that are made from it, so
// that may also have positions before `rest`, which don't count.
pub data Cut { heaviest: Int, rest: Int, revealed: PositionSet = PositionSet.new() }
  where 0 <= heaviest < rest

// A node's whole branch, or just the branches of a group of its children. The weight is kept
// because it would take too long to add up a large group's.
pub data Part { node: Int, group: Cut?, weight: Int }

pub data Plan {
  part: Part,
  // The nodes whose children are on show, each with its cut, or with none if no child is lumped.
  cuts: Map<Int, Cut?>,
}

// The plan that has all of a part in one box.
internal fn Plan.new(part: Part) -> Plan {
  claim result.part == part and result.is_one_box()

  var cuts = Map<Int, Cut?>()
  if part.group is not none { cuts[part.node] = part.group }
  Plan { part, cuts }
}

internal fn Part.branch(tree: Tree, id: Int) -> Part {
  Part { node: id, group: none, weight: tree.branch_weights[id] }
}

// A group's node isn't in the part, so it takes no box and adds no weight.
internal fn Part.own_boxes(self) -> Int { Int(@group is none) }

internal fn Part.own_weight(self, tree: Tree) -> Int {
  if @group is none { tree.nodes[@node].weight } else { 0 }
}

// A part's children are those of its node that are in it. There may be very many, so they're read
// one at a time.
internal fn Part.child(self, tree: Tree, at: Int) -> Int {
  proved require @is_of(tree) and 0 <= at < @children(tree).size
  claim result == @children(tree)[at]

  tree.children[@node][@position(tree, at)]
}

internal fn Part.child_count(self, tree: Tree) -> Int {
  proved require @is_of(tree)
  claim result == @children(tree).size

  proof @placing_children(tree)
  @count_before(tree.children[@node].size)
}

// Where the part's child at `at` is in `Tree.children`.
inline fn Part.position(self, tree: Tree, at: Int) -> Int {
  proved require @is_of(tree) and 0 <= at < @children(tree).size
  claim result == tree.position_of(@children(tree)[at])

  proof @placing_children(tree)
  cut = @group else return at
  position = cut.position(at)
  proof cut.ordering(position, tree.position_of(@children(tree)[at]))
  position
}

// How many of the part's children come before this position in `Tree.children`.
inline fn Part.count_before(self, position: Size) -> Int {
  claim result == @before(position)

  if @group is some(cut) { cut.count_before(position) } else { position }
}

fn Part.revealed(self) -> PositionSet {
  if @group is some(cut) { cut.revealed } else { PositionSet.new() }
}

// Returns the cut that lumps the part's child at `heaviest`, and all its children from `rest` on.
internal fn Part.cut(self, tree: Tree, heaviest: Int, rest: Int) -> Cut {
  spec children = @children(tree)

  proved require @is_of(tree) and 0 <= heaviest < rest < children.size
  proved require tree.branch_weights[children[heaviest]] == tree.branch_weights[children[rest - 1]]
  claim @is_cut_at(tree, result, heaviest, rest)

  proof @ordering(tree.position_of(children[heaviest]), tree.position_of(children[rest]))
  cut = Cut {
    heaviest: @position(tree, heaviest),
    rest: @position(tree, rest),
    revealed: @revealed(),
  }

  proof @cutting(tree, cut, heaviest, rest)
  cut
}

// Returns the part's children that a cut doesn't lump.
internal fn Part.shown_children(self, tree: Tree, lumping: Cut?) -> List<Int> {
  proved require @is_of(tree) and @allows(tree, lumping)
  claim result == @shown(tree, lumping)

  cut = lumping else return List.filled_by(@child_count(tree), at => @child(tree, at))
  proof @showing_first(tree, cut)
  heaviest = @count_before(cut.heaviest)
  var shown =
    List.filled_by(@count_before(cut.rest) - 1, at => @child(tree, at + Int(at >= heaviest)))

  if cut.revealed.size() == 0 { return shown }

  // Those that were revealed before this part was zoomed on aren't in it.
  outside = @revealed()
  passed = cut.revealed.count_below(cut.rest) - outside.count_below(cut.rest)
  for index in passed..cut.revealed.size() - outside.size() {
    invariant shown.size == @before(cut.rest) - 1 + index - passed
    invariant shown.is_prefix_of(@shown(tree, cut))

    position = cut.revealed.nth_added(outside, index)
    proof @showing_revealed(tree, cut, position)
    shown.push(tree.children[@node][position])
  }

  shown
}

// Whether `max_spare` more boxes would give each node of these parts its own. It stops counting at
// that number, so it never goes through all that a box hides.
internal fn can_show_all(tree: Tree, parts: [Part], max_spare: Int) -> Bool {
  proved require max_spare >= 0 and every part in parts { part.is_of(tree) }
  claim result == (room_in(tree, parts) <= max_spare)

  prove every part in parts { part.size(tree) >= 1 } by { part.counts(tree) }
  var spare = max_spare, pending = List<Int>()
  for done, part in parts {
    invariant 0 <= spare <= max_spare and every id in pending { tree.has(id) }
    invariant max_spare - spare + room_below(tree, pending) == room_in(tree, parts[..done])

    proof part.counts(tree)
    proof part.listing_children(tree)
    proof having_room_below(tree, pending + part.children(tree))
    count = part.child_count(tree)
    spare -= count + part.own_boxes() - 1
    if spare < 0 { return false }
    spec others = pending
    for at in 0..count {
      invariant pending == others + part.children(tree)[..at]

      pending.push(part.child(tree, at))
    }
  }

  while pending.pop() is some(id) {
    invariant 0 <= spare <= max_spare and every other in pending { tree.has(other) }
    invariant max_spare - spare + room_below(tree, pending) == room_in(tree, parts)
    decreases (spare, pending.size)

    proof tree.branch_counts(id)
    proof having_room_below(tree, pending + tree.children[id])
    spare -= tree.children[id].size
    if spare < 0 { return false }
    pending.extend(tree.children[id])
  }

  true
}

// Splits the boxes that the plan has for these parts, until each of their nodes has its own.
internal fn Plan.show_all(edit self, tree: Tree, parts: [Part]) {
  proved require @is_of(tree) and @has_boxes_for(tree, parts)
  claim @is_of(tree) and @only_splits(tree, old self, parts.map(part => part.node))
  claim @size(tree) == (old self).size(tree) + room_in(tree, parts)

  spec nodes = parts.map(part => part.node)
  var pending = copy parts
  while pending.pop() is some(part) {
    invariant @is_showing_all(tree, old self, nodes, pending)
    invariant @size(tree) + room_in(tree, pending) == (old self).size(tree) + room_in(tree, parts)
    decreases (room_in(tree, pending), pending.size)

    proof part.counts(tree)
    proof part.listing_children(tree)
    count = part.child_count(tree)
    if count == 0 { continue }
    spec before = self
    spec others = pending
    @cuts[part.node] = none
    for at in 0..count {
      invariant adds_branches_of(tree, others, part.children(tree)[..at], pending)

      pending.push(Part.branch(tree, part.child(tree, at)))
    }

    proof @showing_children(tree, old self, nodes, before, others, part, pending)
  }
}

// Returns the nodes on the way down from the part's node to `id`, or none if that isn't in the
// part.
internal fn Part.way_to(self, tree: Tree, id: Int) -> List<Int>? {
  proved require @is_of(tree) and tree.has(id)
  claim (result is not none) == @holds(tree, id)
  claim if result is some(way) { @has_way(tree, way, id) }

  proof @holding(tree, id)
  way = try tree.way_down(@node, id)
  group = @group else return way
  top = try way.first()
  if group.has(tree.find_child(@node, top)) { way } else { none }
}

// Gives a box to each node on a way down from the part's node.
internal fn Plan.show(edit self, tree: Tree, way: [Int]) {
  spec id = way.last() else (old @part).node

  proved require @is_of(tree) and @part.has_way(tree, way, id)
  claim @is_of(tree) and @shows(tree, id) and @only_reveals(tree, old self, id)

  var parent = @part.node
  for at, child in way {
    // The plan is a whole one all along, since each child is shown after its parent.
    invariant @is_of(tree) and @only_reveals(tree, old self, id)
    invariant every other in 0..tree.nodes.size {
      tree.rank_of(other) > tree.rank_of(parent) or @cuts.get(other) == (old self).cuts.get(other)
    }

    invariant if at == 0 {
      parent == @part.node
    } else {
      parent == way[at - 1] and @shows(tree, parent)
    }

    spec before = self
    @show_child(tree, parent, child)
    proof @revealing_more(tree, old self, before, parent, child, id)
    parent = child
  }
}

fn Plan.show_child(edit self, tree: Tree, parent: Int, child: Int) {
  proved require @is_of(tree) and (parent == @part.node or @shows(tree, parent))
  proved require tree.has(child) and tree.nodes[child].parent == parent
  proved require parent != @part.node
    or @part.group is not some(group)
    or group.lumps(tree.position_of(child))
  claim @is_of(tree) and @shows(tree, child) and @takes_out(tree, old self, parent, child)

  proof @stays_within(tree, parent)

  // A folded node hides all of its children, as one group of them would.
  lumping = @cuts.get(parent) else some(Cut { heaviest: 0, rest: 1 })
  hidden = lumping else return
  position = tree.find_child(parent, child)
  if not hidden.has(position) { return }
  cut = hidden.without(tree, parent, position)
  spec made = cut
  spec was = hidden
  @cuts[parent] = cut
  proof @taking_out(tree, old self, parent, child, was, made)
}

fn Cut.has(self, position: Size) -> Bool {
  position == @heaviest or (position >= @rest and not @revealed.has(position))
}

// How many lumped children come before this position.
inline fn Cut.count_before(self, position: Size) -> Int {
  claim result == @before(position)

  if position <= @rest { return Int(@heaviest < position) }
  1 + position - @rest - (@revealed.count_below(position) - @revealed.count_below(@rest))
}

// The position of the lumped child that has `at` others before it.
inline fn Cut.position(self, at: Int) -> Int {
  proved require at >= 0 and @rest + at <= 1 << 56
  claim @lumps(result) and @before(result) == at

  proof @revealed.counting_between(0, @rest)
  if at == 0 { return @heaviest }
  if @revealed.size() == 0 { return @rest + at - 1 }  // Most cuts are like this.
  position = @revealed.nth_absent(@rest - @revealed.count_below(@rest) + at - 1)
  proof @revealed.counting_between(min(position + 1, @rest), @rest)
  position
}

// Returns a run of lumped children that lie together in `Tree.children`, from the one at `at`.
internal fn Cut.run_from(self, tree: Tree, parent: Int, at: Int) -> [Int] {
  from tree

  spec lumped = lumped_by(tree, parent, self)

  proved require is_fair(tree, parent, self) and 0 <= at < lumped.size
  claim 1 <= result.size <= lumped.size - at and result == lumped[at..at + result.size]

  proof @placing(tree, parent)
  start = @position(at)
  end = @run_end(start, tree.children[parent].size)
  proof @running(tree, parent, start, end)
  tree.children[parent][start..end]
}

fn Cut.run_end(self, start: Int, child_count: Size) -> Int {
  proved require @revealed.fits(0, child_count) and 0 <= start < child_count and @lumps(start)
  claim start < result <= child_count and @before(result) - @before(start) == result - start

  if start == @heaviest { return start + 1 }
  passed = @revealed.count_below(start)
  if passed == @revealed.size() { return child_count }
  end = @revealed.nth_added(PositionSet.new(), passed)
  proof @revealed.counting_between(min(end + 1, start), start)
  end
}

// Returns the cut that lumps the most of this one's children, but not the one at `position`.
fn Cut.without(self, tree: Tree, parent: Int, position: Int) -> Cut? {
  spec child_count = tree.children[parent].size

  proved require tree.has(parent) and 0 <= position < child_count and @lumps(position)
  proved require @lumps_the_lightest(tree, parent)
  claim if result is some(cut) {
    is_fair(tree, parent, cut) and not cut.lumps(position) and cut.narrows(self)
  }

  claim @keeps_all_it_can(tree, parent, position, result)

  children = tree.children[parent]
  weight = tree.branch_weights[children[position]]
  heavier = children[..position].partition_point(child => tree.branch_weights[child] > weight)

  // One sibling is no group.
  if @count_before(children.size) - @count_before(heavier) <= 2 {
    proof @leaving_one(heavier, position, child_count)
    return none
  }

  var cut = self
  if heavier > cut.heaviest { cut.start_at(heavier) }
  spec tied = cut
  proof tied.dropping_the_heavier(tree, parent, self, heavier, position)
  if position == cut.heaviest {
    cut.start_at(cut.position(1))
  } else if position == cut.rest {
    cut.rest += 1
  } else {
    cut.revealed = cut.revealed.adding(position, children.size)
  }

  proof cut.dropping_one(tree, parent, tied, position)
  cut
}

// Stops lumping the children before this position.
fn Cut.start_at(edit self, position: Int) { (@heaviest, @rest) = (position, position + 1) }

// The claims are written in terms of these definitions.

pub spec fn Part.children(self, tree: Tree) -> [Int] {
  if @group is some(cut) { return lumped_by(tree, @node, cut) }
  if tree.has(@node) { tree.children[@node] } else { [] }
}

pub spec fn lumped_by(tree: Tree, parent: Int, cut: Cut) -> [Int] {
  opaque

  children = tree.children.get(parent) else return []
  children.filter(child => cut.lumps(tree.position_of(child)))
}

// How many of the node's children aren't in the part.
pub spec fn Part.skipped(self) -> Int {
  if @group is some(cut) { cut.skipped() } else { 0 }
}

pub spec fn Cut.skipped(self) -> Int { @rest - 1 + @revealed.size() - @revealed.below(@rest) }

// The nodes whose branches make up the part.
pub spec fn Part.tops(self, tree: Tree) -> [Int] {
  if @group is none { [@node] } else { @children(tree) }
}

pub spec fn Part.holds(self, tree: Tree, id: Int) -> Bool {
  tree.branches_holding(@tops(tree), id) > 0
}

// How many nodes there are in the part.
pub spec fn Part.size(self, tree: Tree) -> Int { @tops(tree).sum(top => tree.size_within(top)) }

// How many boxes can be added to these parts, if each has one.
pub spec fn room_in(tree: Tree, parts: [Part]) -> Int { parts.sum(part => part.size(tree) - 1) }

pub spec fn weight_in(parts: [Part]) -> Int { parts.sum(part => part.weight) }

pub spec fn Part.is_of(self, tree: Tree) -> Bool {
  tree.has(@node)
    and (@group is not some(cut) or is_fair(tree, @node, cut))
    and @weight == weight_of(@tops(tree), tree.branch_weights)
}

// Whether the part has children to show, and the cut is fair and lumps no others.
pub spec fn Part.allows(self, tree: Tree, lumping: Cut?) -> Bool {
  cuts_fairly(tree, @node, lumping)
    and if @group is some(outer) and lumping is some(cut) { cut.narrows(outer) }
}

pub spec fn Cut.lumps(self, position: Int) -> Bool {
  position == @heaviest or (position >= @rest and not @revealed.holds(position))
}

pub spec fn Cut.narrows(self, outer: Cut) -> Bool {
  outer.lumps(@heaviest) and @rest >= outer.rest and @revealed.includes(outer.revealed)
}

// Whether a cut lumps at least two children, and leaves out none that's lighter than those.
pub spec fn is_fair(tree: Tree, id: Int, cut: Cut) -> Bool {
  cut.lumps_the_lightest(tree, id)
    and cut.rest < tree.children[id].size
    and tree.children[id].size - cut.skipped() >= 2
}

pub spec fn Cut.lumps_the_lightest(self, tree: Tree, id: Int) -> Bool {
  children = tree.children.get(id) else return false
  @rest <= children.size
    and @revealed.fits(0, children.size)
    and every at in @heaviest..children.size {
      @lumps(at) or tree.branch_weights[children[at]] == tree.branch_weights[children[@heaviest]]
    }
}

pub spec fn cuts_fairly(tree: Tree, id: Int, lumping: Cut?) -> Bool {
  tree.has(id)
    and tree.children[id].size >= 1
    and (lumping is not some(cut) or is_fair(tree, id, cut))
}

// Each cut is fair, and is reached from the top of the part.
pub spec fn Plan.is_of(self, tree: Tree) -> Bool {
  @part.is_of(tree)
    and (@part.group is none or (@cuts.has(@part.node) and @part.allows(tree, @cuts[@part.node])))
    and every id in 0..tree.nodes.size {
      if @cuts.has(id) {
        cuts_fairly(tree, id, @cuts[id]) and (id == @part.node or @shows(tree, id))
      }
    }
}

pub spec fn Plan.is_one_box(self) -> Bool {
  every id: Int {
    if id == @part.node and @part.group is not none {
      @cuts.has(id) and @cuts[id] == @part.group
    } else {
      not @cuts.has(id)
    }
  }
}

// Whether a node gets a box of its own.
pub spec fn Plan.shows(self, tree: Tree, id: Int) -> Bool {
  if not tree.has(id) { return false }
  if id == @part.node { return @part.group is none }
  parent = tree.nodes[id].parent else return false
  position = tree.position_of(id)
  @cuts.has(parent)
    and (@cuts[parent] is not some(cut) or not cut.lumps(position))
    and (parent != @part.node or @part.group is not some(group) or group.lumps(position))
}

pub spec fn Plan.hides(self, tree: Tree, id: Int) -> Bool {
  @part.holds(tree, id) and not @shows(tree, id)
}

// Whether the plan has all of a part in one box, and nothing else in it.
pub spec fn Plan.has_box_for(self, tree: Tree, part: Part) -> Bool {
  part.is_of(tree)
    and if part.group is none {
      @shows(tree, part.node) and not @cuts.has(part.node)
    } else {
      @cuts.has(part.node) and @cuts[part.node] == part.group
    }
}

// Whether it has a different box for each of these.
pub spec fn Plan.has_boxes_for(self, tree: Tree, parts: [Part]) -> Bool {
  every at, part in parts {
    @has_box_for(tree, part) and every earlier in 0..at { parts[earlier].node != part.node }
  }
}

// Whether the plan shows and opens all that an earlier one did, and changes only these nodes' cuts
// and those of nodes that were hidden.
pub spec fn Plan.only_splits(self, tree: Tree, before: Plan, split: [Int]) -> Bool {
  @part == before.part and every id in 0..tree.nodes.size {
    (not before.shows(tree, id) or @shows(tree, id))
      and (not before.cuts.has(id) or @cuts.has(id))
      and if (before.shows(tree, id) or before.cuts.has(id)) and not split.has(id) {
        @cuts.get(id) == before.cuts.get(id)
      }
  }
}

// Whether `way` leads down from the part's node to `id`, and stays in the part.
pub spec fn Part.has_way(self, tree: Tree, way: [Int], id: Int) -> Bool {
  tree.leads_down(@node, way, id)
    and if @group is some(cut) { way.size >= 1 and cut.lumps(tree.position_of(way[0])) }
}

// Whether the plan shows all that an earlier one did, and only more where that hid `id`.
pub spec fn Plan.only_reveals(self, tree: Tree, before: Plan, id: Int) -> Bool {
  @part == before.part and every other in 0..tree.nodes.size {
    (if before.shows(tree, other) {
      @shows(tree, other)
    } else {
      not @shows(tree, other) or tree.comes_out_with(other, id, third => before.hides(tree, third))
    })
      and (@cuts.get(other) == before.cuts.get(other)
        or (@cuts.has(other) and before.hides_under(tree, other, id)))
  }
}

// Whether `id` is below a node that the plan doesn't open, or in that node's others group.
pub spec fn Plan.hides_under(self, tree: Tree, parent: Int, id: Int) -> Bool {
  if not @cuts.has(parent) { return tree.is_below(id, parent) }
  @cuts[parent] is some(cut) and tree.branches_holding(lumped_by(tree, parent, cut), id) > 0
}

// How many boxes the plan makes.
pub spec fn Plan.size(self, tree: Tree) -> Int {
  @part.own_boxes() - @part.skipped() + range_list(0, tree.nodes.size).sum(id => @width(tree, id))
}

// How many boxes a node's children take, counting one for each that isn't in the part.
pub spec fn Plan.width(self, tree: Tree, id: Int) -> Int {
  if @cuts.has(id) { width_of(tree, id, @cuts[id]) } else { 0 }
}

pub spec fn width_of(tree: Tree, id: Int, lumping: Cut?) -> Int {
  if lumping is some(cut) { cut.skipped() + 1 } else { tree.children.get(id)?.size else 0 }
}
