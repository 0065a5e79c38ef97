// A set of positions in a list. Adding one makes a new set, which shares nearly all of the old
// one's memory. Each call takes at most a step for each time that the list can be halved, however
// many members there are.

part proofs/position_set

pub type PositionSet { span: Frozen<Span>? }

// The members in `from..to`. A span is always divided at its middle, whatever it holds, so all the
// sets for one list have the same shape, and none needs balancing.
type Span {
  from: Size,
  to: Size,
  size: Size,
  low: PositionSet,
  has_middle: Bool,
  high: PositionSet,
}
  claim @from < @to and @low.fits(@from, @middle()) and @high.fits(@middle() + 1, @to)
  claim @size == @low.size() + Int(@has_middle) + @high.size() <= @to - @from

fn Span.middle(self) -> Int { (@from + @to) / 2 }

internal fn PositionSet.new() -> PositionSet { PositionSet { span: none } }

internal fn PositionSet.size(self) -> Size { @span?.size else 0 }

internal fn PositionSet.has(self, position: Size) -> Bool {
  claim result == @holds(position)

  @count_below(position + 1) > @count_below(position)
}

// How many members are less than `position`.
internal fn PositionSet.count_below(self, position: Int) -> Size {
  claim result == @below(position)

  var set: read PositionSet = self, count = 0
  while set.span is some(span) {
    invariant count >= 0 and count + set.below(position) == @below(position)
    decreases set.width()

    if position <= span.middle() {
      set = span.low
    } else {
      count += span.size - span.high.size()
      set = span.high
    }
  }

  count
}

// Returns the position that isn't a member, and has `index` lower ones that aren't either.
internal fn PositionSet.nth_absent(self, index: Size) -> Int {
  claim result >= 0 and not @holds(result) and result - @below(result) == index

  var set: read PositionSet = self, position: Int = index
  while set.span is some(span) {
    invariant index <= position and position + set.size() <= index + @size()
    invariant every later: Int {
      if position <= later <= position + set.size() + 1 {
        @below(later) == position - index + set.below(later)
      }
    }

    decreases set.width()

    if position + span.low.size() < span.middle() + Int(not span.has_middle) {
      set = span.low
    } else {
      position += span.size - span.high.size()
      set = span.high
    }
  }

  position
}

// Returns the member that `earlier` lacks, and that has `index` lower ones that it lacks too.
internal fn PositionSet.nth_added(self, earlier: PositionSet, index: Int) -> Int {
  proved require earlier.fits(@start(), @end()) and 0 <= index < @size() - earlier.size()
  claim @start() <= result < @end() and @holds(result) and not earlier.holds(result)
  claim @below(result) - earlier.below(result) == index

  var ours: read PositionSet = self, theirs: read PositionSet = earlier, left = index
  loop {
    invariant theirs.fits(ours.start(), ours.end()) and 0 <= left < ours.size() - theirs.size()
    invariant every position in ours.start()..=ours.end() {
      @below(position) - earlier.below(position)
        == index - left + ours.below(position) - theirs.below(position)
    }

    decreases ours.width()

    span = ours.span else panic("there's a member left")
    added_low = span.low.size() - theirs.low().size()
    added_high = span.high.size() - theirs.high().size()
    added_before_high = span.size - theirs.size() - added_high
    if left < added_low {
      ours = span.low
      theirs = theirs.low()
    } else if left < added_before_high {
      prove ours.below(span.middle()) == span.low.size()
        and ours.below(span.middle() + 1) == span.size - span.high.size()
      prove theirs.below(span.middle()) == theirs.low().size()
        and theirs.below(span.middle() + 1) == theirs.size() - theirs.high().size()
      proof @counting_between(span.middle(), span.middle() + 1)
      proof earlier.counting_between(span.middle(), span.middle() + 1)
      return span.middle()
    } else {
      left -= added_before_high
      ours = span.high
      theirs = theirs.high()
    }
  }
}

fn PositionSet.low(self) -> read PositionSet {
  if @span is some(span) { span.low } else { self }
}

fn PositionSet.high(self) -> read PositionSet {
  if @span is some(span) { span.high } else { self }
}

// Returns this set with one more member. `length` is the list's, so it's always the same.
internal fn PositionSet.adding(self, position: Int, length: Size) -> PositionSet {
  proved require @fits(0, length) and 0 <= position < length and not @holds(position)
  claim result.fits(0, length) and result.size() == @size() + 1
  claim every other: Int { result.below(other) == @below(other) + Int(position < other) }

  var above = List<Span>(), span = @span_over(0, length)
  spec top = span
  proof @counting_between(position, position + 1)
  while position != span.middle() {
    invariant leads_down(top, above, span, position)
    decreases span.to - span.from

    half = span.half_with(position)
    above.push(span)
    span = half
  }

  var grown = span.adding_middle()
  for at, outer in reverse above {
    invariant grown.adds_to(above.get(at) else span, position)

    grown = outer.adding_by(grown, position)
  }

  grown
}

fn Span.adding_middle(self) -> PositionSet {
  proved require @lacks(@middle())
  claim result.adds_to(self, @middle())

  PositionSet { span: Frozen.of(Span { ..self, size: @size + 1, has_middle: true }) }
}

// Adds a position, given the half that has it now.
fn Span.adding_by(self, take half: PositionSet, position: Int) -> PositionSet {
  proved require @has_half_in(half.start(), half.end(), position)
  proved require half.is_one_more_than(@half(position), position)
  claim result.adds_to(self, position)

  span = if position < @middle() {
    Span { ..self, size: @size + 1, low: half }
  } else {
    Span { ..self, size: @size + 1, high: half }
  }

  PositionSet { span: Frozen.of(span) }
}

fn PositionSet.span_over(self, from: Size, to: Size) -> Span {
  proved require from < to and @fits(from, to)
  claim result.from == from and result.to == to and result.has_members_of(self)

  if @span is some(span) { return span.value }
  Span { from, to, size: 0, low: self, has_middle: false, high: self }
}

fn Span.half_with(self, position: Int) -> Span {
  proved require @lacks(position) and position != @middle()
  claim result.is_half_of(self, position) and result.lacks(position)

  if position < @middle() {
    @low.span_over(@from, @middle())
  } else {
    @high.span_over(@middle() + 1, @to)
  }
}

// The claims are written in terms of these definitions.

// How many members are less than `position`.
pub spec fn PositionSet.below(self, position: Int) -> Int {
  claim 0 <= result <= @size()
  claim if position <= @start() { result == 0 }
  claim if position >= @end() { result == @size() }

  span = @span else return 0
  span.low.below(position)
    + Int(span.has_middle and span.middle() < position)
    + span.high.below(position)
}

pub spec fn PositionSet.holds(self, position: Int) -> Bool {
  @below(position + 1) > @below(position)
}

pub spec fn PositionSet.includes(self, other: PositionSet) -> Bool {
  every position: Int { not other.holds(position) or @holds(position) }
}

// Whether the set is for the positions in `from..to`. An empty one is for any.
pub spec fn PositionSet.fits(self, from: Int, to: Int) -> Bool {
  @span is none or (@start() == from and @end() == to)
}

pub spec fn PositionSet.is_new(self) -> Bool { @span is none }
pub spec fn PositionSet.start(self) -> Int { @span?.from else 0 }
pub spec fn PositionSet.end(self) -> Int { @span?.to else 0 }
