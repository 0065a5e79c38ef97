// The steps of position_set.stet's proofs.

part of position_set

spec fn PositionSet.width(self) -> Int { @end() - @start() }

// No position counts more than once.
pub proof fn PositionSet.counting_between(self, low: Int, high: Int) {
  require low <= high
  claim 0 <= @below(high) - @below(low) <= high - low

  if @span is some(span) {
    middle = span.middle()
    span.low.counting_between(min(low, middle), min(high, middle))
    span.high.counting_between(max(low, middle + 1), max(high, middle + 1))
  }
}

pub proof fn PositionSet.including(self, other: PositionSet, low: Int, high: Int) {
  require @includes(other), low <= high
  decreases high - low
  claim @below(high) - @below(low) >= other.below(high) - other.below(low)

  if low < high {
    @including(other, low, high - 1)
    @counting_between(high - 1, high)
    other.counting_between(high - 1, high)
  }
}

spec fn Span.below(self, position: Int) -> Int {
  @low.below(position) + Int(@has_middle and @middle() < position) + @high.below(position)
}

// Each span is the half of the one before that has the position, which isn't a member.
spec fn leads_down(top: Span, above: [Span], last: Span, position: Int) -> Bool {
  identical(top, above.first() else last) and last.lacks(position) and every at, outer in above {
    outer.lacks(position) and (above.get(at + 1) else last).is_half_of(outer, position)
  }
}

spec fn Span.lacks(self, position: Int) -> Bool {
  @from <= position < @to and @below(position + 1) == @below(position)
}

spec fn Span.has_members_of(self, set: PositionSet) -> Bool {
  @size == set.size() and every other: Int { @below(other) == set.below(other) }
}

spec fn Span.half(self, position: Int) -> PositionSet {
  if position < @middle() { @low } else { @high }
}

spec fn Span.has_half_in(self, from: Int, to: Int, position: Int) -> Bool {
  from <= position < to
    and if position < @middle() {
      from == @from and to == @middle()
    } else {
      from == @middle() + 1 and to == @to
    }
}

spec fn Span.is_half_of(self, outer: Span, position: Int) -> Bool {
  outer.has_half_in(@from, @to, position) and @has_members_of(outer.half(position))
}

spec fn PositionSet.is_one_more_than(self, before: PositionSet, position: Int) -> Bool {
  @size() == before.size() + 1
    and every other: Int { @below(other) == before.below(other) + Int(position < other) }
}

spec fn PositionSet.adds_to(self, before: Span, position: Int) -> Bool {
  @start() == before.from
    and @end() == before.to
    and @size() == before.size + 1
    and every other: Int { @below(other) == before.below(other) + Int(position < other) }
}
