type Length = Int where 1 <= it <= 70

fn set_of(positions: [Int], length: Size, take start: PositionSet) -> PositionSet {
  var set = start
  for position in positions {
    if not set.has(position) { set = set.adding(position, length) }
  }

  set
}

test "a set agrees with a plain list, and so does the one that it was made from" (
  length: Length,
  first: List<u8>,
  second: List<u8>,
) {
  (early, late) = (first.map(n => Int(n) % length), second.map(n => Int(n) % length))
  earlier = set_of(early, length, PositionSet.new())
  later = set_of(late, length, earlier)
  positions = List.filled_by(length + 1, position => position)
  for (set, members) in [(earlier, early), (later, early + late)] {
    expect set.size() == Set.of(members).size
    for position in positions {
      expect set.has(position) == members.has(position)
      expect set.count_below(position) == positions[..position].count(lower => members.has(lower))
    }

    for index, absent in positions.filter(position => not members.has(position)) {
      expect set.nth_absent(index) == absent
    }
  }

  for index, added in positions.filter(position => late.has(position) and not early.has(position)) {
    expect later.nth_added(earlier, index) == added
  }
}

test "a set can be for the longest list" {
  length = 1 << 56
  set = set_of([length - 1, 0], length, PositionSet.new())
  expect set.nth_absent(length - 3) == length - 2
  expect set.nth_added(PositionSet.new(), 1) == length - 1
}
