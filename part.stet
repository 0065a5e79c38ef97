// A part of a tree, which is what a summary shows, and what a box stands for.

part proofs/part

import ./cut { Cut, Opening, filter_places, is_fair, lumped_by, opens_fairly, width_of }
import ./position_set { PositionSet }
import ./tree { Tree, weight_of }

// The weight is kept because it would take too long to add up a large group's.
pub data Part { node: Int, scope: Scope, weight: Int }

pub type Scope =
  | branch      // The node, and all that's below it.
  | group(Cut)  // Just the branches of the children that this cut lumps, without the node.

internal fn Part.branch(tree: Tree, id: Int) -> Part {
  Part { node: id, scope: :branch, weight: tree.branch_weights[id] }
}

// A group's node isn't in the part, so it takes no box and adds no weight.
internal fn Part.own_boxes(self) -> Int { Int(@scope is :branch) }

internal fn Part.own_weight(self, tree: Tree) -> Int {
  if @scope is :branch { tree.nodes[@node].weight } else { 0 }
}

// A part's children are those of its node that are in it. There may be very many, so they're read
// one at a time.
internal fn Part.child(self, tree: Tree, at: Int) -> Int {
  proved require @is_of(tree) and 0 <= at < @children(tree).size
  claim result == @children(tree)[at]

  tree.children[@node][@position(tree, at)]
}

internal fn Part.child_count(self, tree: Tree) -> Int {
  proved require @is_of(tree)
  claim result == @children(tree).size

  proof @placing_children(tree)
  @count_before(tree.children[@node].size)
}

// Where the part's child at `at` is in `Tree.children`.
inline fn Part.position(self, tree: Tree, at: Int) -> Int {
  proved require @is_of(tree) and 0 <= at < @children(tree).size
  claim result == tree.position_of(@children(tree)[at])

  proof @placing_children(tree)
  :group(cut) = @scope else return at
  position = cut.position(at)
  proof cut.ordering(position, tree.position_of(@children(tree)[at]))
  position
}

// How many of the part's children come before this position in `Tree.children`.
inline fn Part.count_before(self, position: Size) -> Int {
  claim result == @before(position)

  if @scope is :group(cut) { cut.count_before(position) } else { position }
}

fn Part.revealed(self) -> PositionSet {
  if @scope is :group(cut) { cut.revealed } else { PositionSet.new() }
}

// Returns the cut that lumps the part's child at `heaviest`, and all its children from `rest` on.
internal fn Part.cut(self, tree: Tree, heaviest: Int, rest: Int) -> Cut {
  spec children = @children(tree)

  proved require @is_of(tree) and 0 <= heaviest < rest < children.size
  proved require tree.branch_weights[children[heaviest]] == tree.branch_weights[children[rest - 1]]
  claim @is_cut_at(tree, result, heaviest, rest)

  proof @ordering(tree.position_of(children[heaviest]), tree.position_of(children[rest]))
  cut = Cut {
    heaviest: @position(tree, heaviest),
    rest: @position(tree, rest),
    revealed: @revealed(),
  }

  proof @cutting(tree, cut, heaviest, rest)
  cut
}

// Returns the part's children that an opening doesn't lump.
internal fn Part.shown_children(self, tree: Tree, opening: Opening) -> List<Int> {
  proved require @is_of(tree) and @allows(tree, opening)
  claim result == @shown(tree, opening)

  :lumping(cut) = opening else return List.filled_by(@child_count(tree), at => @child(tree, at))
  proof @showing_first(tree, cut)
  heaviest = @count_before(cut.heaviest)
  var shown =
    List.filled_by(@count_before(cut.rest) - 1, at => @child(tree, at + Int(at >= heaviest)))

  if cut.revealed.size() == 0 { return shown }

  // Those that were revealed before this part was zoomed on aren't in it.
  outside = @revealed()
  passed = cut.revealed.count_below(cut.rest) - outside.count_below(cut.rest)
  for index in passed..cut.revealed.size() - outside.size() {
    invariant shown.size == @before(cut.rest) - 1 + index - passed
    invariant shown.is_prefix_of(@shown(tree, :lumping(cut)))

    position = cut.revealed.nth_added(outside, index)
    proof @showing_revealed(tree, cut, position)
    shown.push(tree.children[@node][position])
  }

  shown
}

// Returns the nodes on the way down from the part's node to `id`, or none if that isn't in the
// part.
internal fn Part.way_to(self, tree: Tree, id: Int) -> List<Int>? {
  proved require @is_of(tree) and tree.has(id)
  claim (result is not none) == @holds(tree, id)
  claim if result is some(way) { @has_way(tree, way, id) }

  proof @holding(tree, id)
  way = try tree.way_down(@node, id)
  :group(group) = @scope else return way
  top = try way.first()
  if group.has(tree.find_child(@node, top)) { way } else { none }
}

// Whether `max_spare` more boxes would give each node of these parts its own. It stops counting at
// that number, so it never goes through all that a box hides.
internal fn can_show_all(tree: Tree, parts: [Part], max_spare: Int) -> Bool {
  proved require max_spare >= 0 and every part in parts { part.is_of(tree) }
  claim result == (room_in(tree, parts) <= max_spare)

  prove every part in parts { part.size(tree) >= 1 } by { part.counts(tree) }
  var spare = max_spare, pending = List<Int>()
  for done, part in parts {
    invariant 0 <= spare <= max_spare and every id in pending { tree.has(id) }
    invariant max_spare - spare + room_below(tree, pending) == room_in(tree, parts[..done])

    proof part.counts(tree)
    proof part.listing_children(tree)
    proof having_room_below(tree, pending + part.children(tree))
    count = part.child_count(tree)
    spare -= count + part.own_boxes() - 1
    if spare < 0 { return false }
    spec others = pending
    for at in 0..count {
      invariant pending == others + part.children(tree)[..at]

      pending.push(part.child(tree, at))
    }
  }

  while pending.pop() is some(id) {
    invariant 0 <= spare <= max_spare and every other in pending { tree.has(other) }
    invariant max_spare - spare + room_below(tree, pending) == room_in(tree, parts)
    decreases (spare, pending.size)

    proof tree.branch_counts(id)
    proof having_room_below(tree, pending + tree.children[id])
    spare -= tree.children[id].size
    if spare < 0 { return false }
    pending.extend(tree.children[id])
  }

  true
}

// The claims are written in terms of these definitions.

pub spec fn Part.children(self, tree: Tree) -> [Int] {
  if @scope is :group(cut) { return lumped_by(tree, @node, cut) }
  if tree.has(@node) { tree.children[@node] } else { [] }
}

// How many of the node's children aren't in the part.
pub spec fn Part.skipped(self) -> Int {
  if @scope is :group(cut) { cut.skipped() } else { 0 }
}

// The nodes whose branches make up the part.
pub spec fn Part.tops(self, tree: Tree) -> [Int] {
  if @scope is :branch { [@node] } else { @children(tree) }
}

pub spec fn Part.holds(self, tree: Tree, id: Int) -> Bool {
  tree.branches_holding(@tops(tree), id) > 0
}

// How many nodes there are in the part.
pub spec fn Part.size(self, tree: Tree) -> Int { @tops(tree).sum(top => tree.size_within(top)) }

// How many boxes can be added to these parts, if each has one.
pub spec fn room_in(tree: Tree, parts: [Part]) -> Int { parts.sum(part => part.size(tree) - 1) }

pub spec fn weight_in(parts: [Part]) -> Int { parts.sum(part => part.weight) }

pub spec fn Part.is_of(self, tree: Tree) -> Bool {
  tree.has(@node)
    and (@scope is not :group(cut) or is_fair(tree, @node, cut))
    and @weight == weight_of(@tops(tree), tree.branch_weights)
}

// Whether the part has children to show, and any cut is fair and lumps no others.
pub spec fn Part.allows(self, tree: Tree, opening: Opening) -> Bool {
  opens_fairly(tree, @node, opening)
    and if @scope is :group(outer) and opening is :lumping(cut) { cut.narrows(outer) }
}

// Whether `way` leads down from the part's node to `id`, and stays in the part.
pub spec fn Part.has_way(self, tree: Tree, way: [Int], id: Int) -> Bool {
  tree.leads_down(@node, way, id)
    and if @scope is :group(cut) { way.size >= 1 and cut.lumps(tree.position_of(way[0])) }
}
