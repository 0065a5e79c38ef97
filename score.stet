// What the search compares summaries by.
//
// Any summary can be made from a single box, by splitting one box in two at a time. Its score is
// the sum of what those splits add to the entropy. Scores are integers, so that adding them rounds
// nothing, and the splits that two summaries share can't hide those in which they differ.

// The unit is 2^-94 nats, which is fine enough for a box of 2 in a total of 2^63.
pub type Score = i128

// No split gains as much as 1 nat. The bound is small enough for 2^32 splits to fit in a Score.
pub const max_gain: Score = 1 << 95

// What's gained by splitting a box into two that weigh `a` and `b`, in a tree that weighs `total`.
// It's right to about 15 digits, however unequal the two are.
internal fn split_gain(a: Int, b: Int, total: Int) -> Score {
  claim 0 <= result <= max_gain
  claim if a == 0 { result == 0 }

  if a == 0 or b == 0 { return 0 }
  (x, y) = (F64(a), F64(b))
  nats = (x * (y / x).log1p() + y * (x / y).log1p()) / F64(total)

  // A float only converts to an Int, so this goes in two halves. Neither reaches its limit, but the
  // prover knows too little about logarithms to see that.
  half = 1 << 47
  scaled = nats * F64(half)
  high = scaled.to_int_clamped(0, half)
  low = ((scaled - F64(high)) * F64(half)).to_int_clamped(0, half)
  i128(high) * half + low
}
