fn bits_of(gain: Score) -> F64 { F64(gain).ldexp(-94) / F64(2).ln() }

test "halving a box gains its share of one bit, however small that is" {
  (half, total) = each((1, 2), (3, 100), (1, Int.max_value()), (1 << 61, 1 << 62))
  share = 2.0 * F64(half) / F64(total)
  expect (bits_of(split_gain(half, half, total)) / share - 1.0).abs() < 1e-9
}

test "splitting off nothing gains nothing" {
  expect split_gain(0, 7, 7) == 0 and split_gain(7, 0, 7) == 0 and split_gain(0, 0, 0) == 0
}
