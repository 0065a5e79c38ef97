import random
import ./model

fn bits_of(gain: Score) -> F64 { F64(gain).ldexp(-94) / F64(2).ln() }

test "halving a box gains its share of one bit, however small that is" {
  (half, total) = each((1, 2), (3, 100), (1, Int.max_value()), (1 << 61, 1 << 62))
  share = 2.0 * F64(half) / F64(total)
  expect (bits_of(split_gain(half, half, total)) / share - 1.0).abs() < 1e-9
}

test "splitting off nothing gains nothing" {
  expect split_gain(0, 7, 7) == 0 and split_gain(7, 0, 7) == 0 and split_gain(0, 0, 0) == 0
}

test "splitting 1 from a huge box gains the right amount" {
  // That's the 60 bits of the light box, and log2(e) for making the heavy one a little lighter.
  heavy = 1 << 60
  (a, b) = each((1, heavy), (heavy, 1))
  gained = bits_of(split_gain(a, b, heavy + 1)) * F64(heavy)
  expect (gained - (60.0 + 1.0 / F64(2).ln())).abs() < 1e-9
}

test "a gain is right to about 15 digits, whatever the weights and the total are" (seed: Int) {
  var rng = random.new(seed)
  is_largest = each(false, true)
  for _ in 0..10 {
    (a, b) = (1 + rng.below(1 << rng.below(62)), 1 + rng.below(1 << rng.below(63)))
    total = if is_largest { Int.max_value() } else { a + b }
    gained = bits_of(split_gain(a, b, total)) * F64(total)
    expect (gained / model.exact_gain([a, b]) - 1.0).abs() < 2e-15
  }
}
