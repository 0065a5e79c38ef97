// Which of a node's children are lumped together as others.

part proofs/cut

import ./position_set { PositionSet }
import ./tree { Tree }

// How an opened node's children are shown.
pub type Opening =
  | all_shown     // Each has a box of its own.
  | lumping(Cut)  // These share an others box, and each of the rest has its own.

// Which of a node's children are lumped, by their positions in `Tree.children`: the one at
// `heaviest`, and all from `rest` on that haven't been `revealed`. Any that come after the first
// and aren't lumped have to tie with it. A cut shares its set with those that are made from it, so
// that may also have positions before `rest`, which don't count.
pub data Cut { heaviest: Int, rest: Int, revealed: PositionSet = PositionSet.new() }
  where 0 <= heaviest < rest

// Lumps all of a node's children. That's no group if it has only one, but `without` can still take
// that one out.
internal fn Cut.of_all() -> Cut { Cut { heaviest: 0, rest: 1 } }

internal fn Cut.has(self, position: Size) -> Bool {
  position == @heaviest or (position >= @rest and not @revealed.has(position))
}

// How many lumped children come before this position.
internal inline fn Cut.count_before(self, position: Size) -> Int {
  claim result == @before(position)

  if position <= @rest { return Int(@heaviest < position) }
  1 + position - @rest - (@revealed.count_below(position) - @revealed.count_below(@rest))
}

// The position of the lumped child that has `at` others before it.
internal inline fn Cut.position(self, at: Int) -> Int {
  proved require at >= 0 and @rest + at <= 1 << 56
  claim @lumps(result) and @before(result) == at

  proof @revealed.counting_between(0, @rest)
  if at == 0 { return @heaviest }
  if @revealed.size() == 0 { return @rest + at - 1 }  // Most cuts are like this.
  position = @revealed.nth_absent(@rest - @revealed.count_below(@rest) + at - 1)
  proof @revealed.counting_between(min(position + 1, @rest), @rest)
  position
}

// Returns a run of lumped children that lie together in `Tree.children`, from the one at `at`.
internal fn Cut.run_from(self, tree: Tree, parent: Int, at: Int) -> [Int] {
  from tree

  spec lumped = lumped_by(tree, parent, self)

  proved require is_fair(tree, parent, self) and 0 <= at < lumped.size
  claim 1 <= result.size <= lumped.size - at and result == lumped[at..at + result.size]

  proof @placing(tree, parent)
  start = @position(at)
  end = @run_end(start, tree.children[parent].size)
  proof @running(tree, parent, start, end)
  tree.children[parent][start..end]
}

fn Cut.run_end(self, start: Int, child_count: Size) -> Int {
  proved require @revealed.fits(0, child_count) and 0 <= start < child_count and @lumps(start)
  claim start < result <= child_count and @before(result) - @before(start) == result - start

  if start == @heaviest { return start + 1 }
  passed = @revealed.count_below(start)
  if passed == @revealed.size() { return child_count }
  end = @revealed.nth_added(PositionSet.new(), passed)
  proof @revealed.counting_between(min(end + 1, start), start)
  end
}

// Takes the child at `position` out of the group, and keeps as many of the rest lumped as it can.
internal fn Cut.without(self, tree: Tree, parent: Int, position: Int) -> Opening {
  spec child_count = tree.children[parent].size

  proved require tree.has(parent) and 0 <= position < child_count and @lumps(position)
  proved require @lumps_the_lightest(tree, parent)
  claim if result is :lumping(cut) {
    is_fair(tree, parent, cut) and not cut.lumps(position) and cut.narrows(self)
  }

  claim @keeps_all_it_can(tree, parent, position, result)

  children = tree.children[parent]
  weight = tree.branch_weights[children[position]]
  heavier = children[..position].partition_point(child => tree.branch_weights[child] > weight)

  // One sibling is no group.
  if @count_before(children.size) - @count_before(heavier) <= 2 {
    proof @leaving_one(heavier, position, child_count)
    return :all_shown
  }

  var cut = self
  if heavier > cut.heaviest { cut.start_at(heavier) }
  spec tied = cut
  proof tied.dropping_the_heavier(tree, parent, self, heavier, position)
  if position == cut.heaviest {
    cut.start_at(cut.position(1))
  } else if position == cut.rest {
    cut.rest += 1
  } else {
    cut.revealed = cut.revealed.adding(position, children.size)
  }

  proof cut.dropping_one(tree, parent, tied, position)
  :lumping(cut)
}

// Stops lumping the children before this position.
fn Cut.start_at(edit self, position: Int) { (@heaviest, @rest) = (position, position + 1) }

// The claims are written in terms of these definitions.

pub spec fn Cut.lumps(self, position: Int) -> Bool {
  position == @heaviest or (position >= @rest and not @revealed.holds(position))
}

pub spec fn lumped_by(tree: Tree, parent: Int, cut: Cut) -> [Int] {
  opaque

  children = tree.children.get(parent) else return []
  children.filter(child => cut.lumps(tree.position_of(child)))
}

pub spec fn Cut.skipped(self) -> Int { @rest - 1 + @revealed.size() - @revealed.below(@rest) }

pub spec fn Cut.narrows(self, outer: Cut) -> Bool {
  outer.lumps(@heaviest) and @rest >= outer.rest and @revealed.includes(outer.revealed)
}

// Whether a cut lumps at least two children, and leaves out none that's lighter than those.
pub spec fn is_fair(tree: Tree, id: Int, cut: Cut) -> Bool {
  cut.lumps_the_lightest(tree, id)
    and cut.rest < tree.children[id].size
    and tree.children[id].size - cut.skipped() >= 2
}

pub spec fn Cut.lumps_the_lightest(self, tree: Tree, id: Int) -> Bool {
  children = tree.children.get(id) else return false
  @rest <= children.size
    and @revealed.fits(0, children.size)
    and every at in @heaviest..children.size {
      @lumps(at) or tree.branch_weights[children[at]] == tree.branch_weights[children[@heaviest]]
    }
}

pub spec fn opens_fairly(tree: Tree, id: Int, opening: Opening) -> Bool {
  tree.has(id)
    and tree.children[id].size >= 1
    and (opening is not :lumping(cut) or is_fair(tree, id, cut))
}

pub spec fn width_of(tree: Tree, id: Int, opening: Opening) -> Int {
  if opening is :lumping(cut) { cut.skipped() + 1 } else { tree.children.get(id)?.size else 0 }
}
