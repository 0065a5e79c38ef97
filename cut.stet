// Which of a node's children are lumped together as others.
//
// A child's position is its place in `Tree.children`, where the heaviest branch is first. No child
// that's shown may be lighter than one that's lumped, so a group is usually all the children from
// some position on. Ties are the exception: any child that ties with the group's heaviest may be
// shown, because the search finds it worth opening or because it's revealed. A cut describes such a
// group without listing it, since it may have millions of children. For example:
//
//   position   0      1       2      3       4      5
//   weight     9      5       5      5       5      2
//              shown  lumped  shown  lumped  shown  lumped
//
// That's `heaviest: 1, rest: 3`, with position 4 in `revealed`.

part proofs/cut

import ./position_set { PositionSet }
import ./tree { Tree }

// How an opened node's children are shown.
pub type Opening =
  | all_shown     // Each has a box of its own.
  | lumping(Cut)  // These share an others box, and each of the rest has its own.

pub data Cut {
  // The first child that's lumped.
  heaviest: Int,
  // All the children from here on are lumped too, unless they've been revealed.
  rest: Int,
  // A cut shares this set with those that are made from it, so it may also have positions before
  // `rest`, which don't count.
  revealed: PositionSet = PositionSet.new(),
} where 0 <= heaviest < rest

// Lumps all of a node's children. That's no group if it has only one, but `without` can still take
// that one out.
internal fn Cut.of_all() -> Cut { Cut { heaviest: 0, rest: 1 } }

internal fn Cut.has(self, position: Size) -> Bool {
  position == @heaviest or (position >= @rest and not @revealed.has(position))
}

// How many lumped children come before this position.
internal inline fn Cut.count_before(self, position: Size) -> Int {
  claim result == @before(position)

  if position <= @rest { return Int(@heaviest < position) }
  1 + position - @rest - (@revealed.count_below(position) - @revealed.count_below(@rest))
}

// The position of the lumped child that has `at` others before it.
internal inline fn Cut.position(self, at: Int) -> Int {
  // The set counts positions in a Size, as any list does, so a real child always meets this.
  proved require at >= 0 and @rest + at <= Size.largest()
  claim @lumps(result) and @before(result) == at

  proof @revealed.counting_between(0, @rest)
  if at == 0 { return @heaviest }
  if @revealed.size() == 0 { return @rest + at - 1 }  // Most cuts are like this.
  position = @revealed.nth_absent(@rest - @revealed.count_below(@rest) + at - 1)
  proof @revealed.counting_between(min(position + 1, @rest), @rest)
  position
}

// Returns a run of lumped children that lie together in `Tree.children`, from the one at `at`.
internal fn Cut.run_from(self, tree: Tree, parent: Int, at: Int) -> [Int] {
  from tree

  spec lumped = lumped_by(tree, parent, self)

  proved require is_fair(tree, parent, self) and 0 <= at < lumped.size
  claim 1 <= result.size <= lumped.size - at and result == lumped[at..at + result.size]

  proof @placing(tree, parent)
  start = @position(at)
  end = @run_end(start, tree.children[parent].size)
  proof @running(tree, parent, start, end)
  tree.children[parent][start..end]
}

fn Cut.run_end(self, start: Int, child_count: Size) -> Int {
  proved require @revealed.fits(0, child_count) and 0 <= start < child_count and @lumps(start)
  claim start < result <= child_count and @before(result) - @before(start) == result - start

  if start == @heaviest { return start + 1 }
  passed = @revealed.count_below(start)
  if passed == @revealed.size() { return child_count }
  end = @revealed.nth_added(PositionSet.new(), passed)
  proof @revealed.counting_between(min(end + 1, start), start)
  end
}

// Takes the child at `position` out of the group, and keeps as many of the rest lumped as it can.
internal fn Cut.without(self, tree: Tree, parent: Int, position: Int) -> Opening {
  spec child_count = tree.children[parent].size

  proved require tree.has(parent) and 0 <= position < child_count and @lumps(position)
  proved require @lumps_the_lightest(tree, parent)
  claim if result is :lumping(cut) {
    is_fair(tree, parent, cut) and not cut.lumps(position) and cut.narrows(self)
  }

  claim @keeps_all_it_can(tree, parent, position, result)

  children = tree.children[parent]
  weight = tree.branch_weights[children[position]]
  heavier = children[..position].partition_point(child => tree.branch_weights[child] > weight)

  // Just one of the others could stay lumped, or none, and that's no group.
  if @count_before(children.size) - @count_before(heavier) <= 2 {
    proof @leaving_one(heavier, position, child_count)
    return :all_shown
  }

  // The heavier children have to come out too, or one that's shown would be lighter than them.
  var cut = self
  if heavier > cut.heaviest { cut.start_at(heavier) }
  spec tied = cut
  proof tied.dropping_the_heavier(tree, parent, self, heavier, position)

  // Now the child ties with the heaviest that's left, so it can come out alone.
  if position == cut.heaviest {
    // `heaviest` is always lumped, so the next lumped child takes its place.
    cut.start_at(cut.position(1))
  } else if position == cut.rest {
    // This saves adding to the set, and a cut is quickest to read while that's empty.
    cut.rest += 1
  } else {
    // It may have lumped children on both sides, so only the set can leave it out.
    cut.revealed = cut.revealed.adding(position, children.size)
  }

  proof cut.dropping_one(tree, parent, tied, position)
  :lumping(cut)
}

// Stops lumping the children before this position.
fn Cut.start_at(edit self, position: Int) { (@heaviest, @rest) = (position, position + 1) }

// The claims are written in terms of these definitions.

pub spec fn Cut.lumps(self, position: Int) -> Bool {
  position == @heaviest or (position >= @rest and not @revealed.holds(position))
}

pub spec fn lumped_by(tree: Tree, parent: Int, cut: Cut) -> [Int] {
  opaque

  children = tree.children.get(parent) else return []
  children.filter(child => cut.lumps(tree.position_of(child)))
}

pub spec fn Cut.skipped(self) -> Int { @rest - 1 + @revealed.size() - @revealed.below(@rest) }

pub spec fn Cut.narrows(self, outer: Cut) -> Bool {
  outer.lumps(@heaviest) and @rest >= outer.rest and @revealed.includes(outer.revealed)
}

// Whether a cut lumps at least two children, and leaves out none that's lighter than those.
pub spec fn is_fair(tree: Tree, id: Int, cut: Cut) -> Bool {
  cut.lumps_the_lightest(tree, id)
    and cut.rest < tree.children[id].size
    and tree.children[id].size - cut.skipped() >= 2
}

pub spec fn Cut.lumps_the_lightest(self, tree: Tree, id: Int) -> Bool {
  children = tree.children.get(id) else return false
  @rest <= children.size
    and @revealed.fits(0, children.size)
    and every at in @heaviest..children.size {
      @lumps(at) or tree.branch_weights[children[at]] == tree.branch_weights[children[@heaviest]]
    }
}

pub spec fn opens_fairly(tree: Tree, id: Int, opening: Opening) -> Bool {
  tree.has(id)
    and tree.children[id].size >= 1
    and (opening is not :lumping(cut) or is_fair(tree, id, cut))
}

pub spec fn width_of(tree: Tree, id: Int, opening: Opening) -> Int {
  if opening is :lumping(cut) { cut.skipped() + 1 } else { tree.children.get(id)?.size else 0 }
}
