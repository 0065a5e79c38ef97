import random
import ./model

// In bits times weight.
fn bits_of(gain: Score) -> F64 { F64(gain).ldexp(-52) / F64(2).ln() }

test "halving a box gains one bit for each unit of its weight" {
  half = each(1, 3, 1 << 61, Int.max_value() / 2)
  expect (bits_of(split_gain(half, half)) / F64(2 * half) - 1.0).abs() < 1e-15
}

test "splitting off nothing gains nothing" {
  expect split_gain(0, 7) == 0 and split_gain(7, 0) == 0 and split_gain(0, 0) == 0
}

test "splitting 1 from a huge box gains the right amount" {
  // That's the bits of the light box, and log2(e) for making the heavy one a little lighter.
  (heavy, bits) = each((1 << 60, 60.0), (Int.max_value() - 1, 63.0))
  (a, b) = each((1, heavy), (heavy, 1))
  expect (bits_of(split_gain(a, b)) - (bits + 1.0 / F64(2).ln())).abs() < 1e-13
}

test "a gain is right to about 15 digits, whatever the weights are" (seed: Int) {
  var rng = random.new(seed)
  for _ in 0..10 {
    (a, b) = (1 + rng.below(1 << rng.below(62)), 1 + rng.below(1 << rng.below(63)))
    expect (bits_of(split_gain(a, b)) / model.exact_gain([a, b]) - 1.0).abs() < 2e-15
  }
}
