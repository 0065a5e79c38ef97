// Facts about which children a cut lumps, and how to count them.

part of cut

// How many lumped children come before a position.
pub spec fn Cut.before(self, position: Int) -> Int {
  if position <= @rest { return Int(@heaviest < position) }
  1 + position - @rest - (@revealed.below(position) - @revealed.below(@rest))
}

pub proof fn Cut.stepping(self, position: Int) {
  claim @before(position + 1) == @before(position) + Int(@lumps(position))

  @revealed.counting_between(position, position + 1)
}

proof fn Cut.rising(self, low: Int, high: Int) {
  require low <= high
  claim 0 <= @before(high) - @before(low) <= high - low

  @revealed.counting_between(max(low, @rest), max(high, @rest))
}

pub proof fn Cut.ordering(self, a: Int, b: Int) {
  claim if a <= b { @before(a) + Int(a < b and @lumps(a)) <= @before(b) }
  claim if b <= a { @before(b) + Int(b < a and @lumps(b)) <= @before(a) }

  if a != b {
    @stepping(min(a, b))
    @rising(min(a, b) + 1, max(a, b))
  }
}

// `count` says how many of the ids before a position are kept, which is where the next one goes.
pub proof fn filter_places(ids: [Int], is_kept: fn(Int) -> Bool, count: fn(Int) -> Int) {
  require count(0) == 0, every at, id in ids { count(at + 1) == count(at) + Int(is_kept(id)) }
  decreases ids.size

  spec kept = ids.filter(is_kept)

  claim kept.size == count(ids.size)
  claim every at, id in ids { not is_kept(id) or kept.get(count(at)) == id }
  claim every index, id in kept {
    is_kept(id) and any at in 0..ids.size { ids[at] == id and count(at) == index }
  }

  if ids.size > 0 { filter_places(ids[..ids.size - 1], is_kept, count) }
}

pub proof fn Cut.placing(self, tree: Tree, parent: Int) {
  require is_fair(tree, parent, self)

  spec all = tree.children[parent]
  spec lumped = lumped_by(tree, parent, self)

  claim lumped.size == @before(all.size) == all.size - @skipped()
    and @rest + lumped.size <= all.size + 1
  claim every position, child in all {
    not @lumps(position) or lumped.get(@before(position)) == child
  }

  claim every at, child in lumped {
    position = tree.position_of(child)
    all.get(position) == child and @lumps(position) and @before(position) == at
  }

  tree.children_are_placed(parent)
  prove every position in 0..all.size {
    @before(position + 1) == @before(position) + Int(@lumps(position))
  } by {
    @stepping(position)
  }

  filter_places(all, child => @lumps(tree.position_of(child)), position => @before(position))
}

proof fn Cut.running(self, tree: Tree, parent: Int, start: Int, end: Int) {
  require is_fair(tree, parent, self), 0 <= start < end <= tree.children[parent].size
  require @before(end) - @before(start) == end - start

  spec lumped = lumped_by(tree, parent, self)

  claim 0 <= @before(start) and @before(end) <= lumped.size
  claim tree.children[parent][start..end] == lumped[@before(start)..@before(end)]

  @placing(tree, parent)
  prove every position in start..end {
    @lumps(position) and @before(position) == @before(start) + position - start
  } by {
    @rising(position + 1, end)
  }
}

// Whether the child at `at` is lumped, and can still be once the one at `shown` isn't.
pub spec fn Cut.may_stay(self, tree: Tree, parent: Int, at: Int, shown: Int) -> Bool {
  children = tree.children.get(parent) else return false
  0 <= at < children.size
    and 0 <= shown < children.size
    and @lumps(at)
    and at != shown
    and tree.branch_weights[children[at]] <= tree.branch_weights[children[shown]]
}

// Each child that may stay lumped does, unless it's the only one.
pub spec fn Cut.keeps_all_it_can(
  self,
  tree: Tree,
  parent: Int,
  shown: Int,
  after: Opening,
) -> Bool {
  children = tree.children.get(parent) else return false
  every at in 0..children.size {
    if @may_stay(tree, parent, at, shown) {
      if after is :lumping(cut) {
        cut.lumps(at)
      } else {
        every third in 0..children.size { third == at or not @may_stay(tree, parent, third, shown) }
      }
    }
  }
}

// If no more than two are lumped in `from..to`, only one is besides that at `position`.
proof fn Cut.leaving_one(self, from: Int, position: Int, to: Int) {
  require from <= position < to, @lumps(position), @before(to) - @before(from) <= 2
  claim every a in from..to {
    every b in from..to {
      a == b or a == position or b == position or not @lumps(a) or not @lumps(b)
    }
  }

  prove every a in from..to {
    if @lumps(a) and a != position {
      @before(from) <= @before(a) < @before(to) and @before(a) != @before(position)
    }
  } by {
    @ordering(from, a)
    @ordering(a, to)
    @ordering(a, position)
  }

  @ordering(from, position)
  @ordering(position, to)
  prove every a in from..to {
    every b in from..to {
      a == b or not @lumps(a) or not @lumps(b) or @before(a) != @before(b)
    }
  } by {
    @ordering(a, b)
  }
}

// The cut is an earlier one, less the first `heavier` children, which outweigh that at `position`.
proof fn Cut.dropping_the_heavier(
  self,
  tree: Tree,
  parent: Int,
  was: Cut,
  heavier: Int,
  position: Int,
) {
  spec children = tree.children[parent]

  require was.lumps_the_lightest(tree, parent),
    was.lumps(position),
    0 <= heavier <= position < children.size
  require tree.branch_weights[children[heavier]] == tree.branch_weights[children[position]]
  require heavier == 0
    or tree.branch_weights[children[heavier - 1]] > tree.branch_weights[children[position]]
  require identical(@revealed, was.revealed)
  require if heavier > was.heaviest {
    @heaviest == heavier and @rest == heavier + 1
  } else {
    @heaviest == was.heaviest and @rest == was.rest
  }

  claim @lumps_the_lightest(tree, parent) and @narrows(was)
  claim every at in heavier..children.size { @lumps(at) == was.lumps(at) }
  claim tree.branch_weights[children[@heaviest]] == tree.branch_weights[children[position]]
  claim @before(children.size) == was.before(children.size) - was.before(heavier)

  if heavier > was.heaviest { was.stepping(heavier) }
}

// The cut is an earlier one, less a child that ties with its heaviest.
proof fn Cut.dropping_one(self, tree: Tree, parent: Int, was: Cut, position: Int) {
  spec children = tree.children[parent]

  require was.lumps_the_lightest(tree, parent), was.lumps(position), 0 <= position < children.size
  require tree.branch_weights[children[was.heaviest]] == tree.branch_weights[children[position]]
  require was.before(children.size) >= 3
  require if position == was.heaviest {
    was.lumps(@heaviest)
      and was.before(@heaviest) == 1
      and @rest == @heaviest + 1
      and identical(@revealed, was.revealed)
  } else if position == was.rest {
    @heaviest == was.heaviest and @rest == was.rest + 1 and identical(@revealed, was.revealed)
  } else {
    @heaviest == was.heaviest
      and @rest == was.rest
      and @revealed.fits(0, children.size)
      and every other: Int {
        @revealed.below(other) == was.revealed.below(other) + Int(position < other)
      }
  }

  claim is_fair(tree, parent, self) and @narrows(was)
  claim every at in 0..children.size { @lumps(at) == (was.lumps(at) and at != position) }

  was.stepping(position)
  was.stepping(@heaviest)
  prove every at in 0..children.size { @lumps(at) == (was.lumps(at) and at != position) } by {
    if position == was.heaviest {
      was.ordering(at, @heaviest)
      was.ordering(at, position)
    }
  }
}
