// What the search compares summaries by.
//
// Any summary can be made from a single box, by splitting one box in two at a time. Its score is
// the sum of what those splits add to the entropy, times the total weight. So what a split gains
// doesn't depend on the rest of the tree. Scores are integers, so that adding them rounds nothing,
// and the splits that two summaries share can't hide those in which they differ.

part proofs/score

// The unit is 2^-52 nats times weight. A split that gains anything gains over 2^52 of those, so
// none of a float's digits are lost.
pub type Score = i128

const one_nat = 1 << 52

// A split gains less than 45 nats for each unit that its lighter side weighs.
const max_gain_per_weight = 64 * one_nat

// What's gained by splitting a box into two that weigh `a` and `b`. It's right to about 15 digits,
// however unequal the two are.
internal fn split_gain(a: Int, b: Int) -> Score {
  proved require a >= 0 and b >= 0
  claim 0 <= result <= max_score(a + b) - max_score(a) - max_score(b)
  claim if a == 0 { result == 0 }

  proof splitting_has_room(min(a, b), max(a, b))
  if a == 0 or b == 0 { return 0 }
  (x, y) = (F64(a), F64(b))
  gain = x * (y / x).log1p() + y * (x / y).log1p()

  // A float only converts to an Int, so this goes in two halves. None of these limits is reached,
  // but the prover knows too little about logarithms to see that.
  whole = gain.to_int_clamped(0, Int.max_value())
  fraction = ((gain - F64(whole)) * F64(one_nat)).to_int_clamped(0, one_nat)
  min(i128(whole) * one_nat + fraction, i128(min(a, b)) * max_gain_per_weight)
}

// A limit on what any series of splits can gain from a box, which is why no sum of scores
// overflows. Each time that some weight is on the lighter side of a split, its box loses a binary
// digit.
pub spec fn max_score(weight: Int) -> Int {
  opaque

  max_gain_per_weight * (weight * binary_digits(weight))
}

spec fn binary_digits(number: Int) -> Int {
  claim result >= 0

  if number <= 0 { 0 } else { 1 + binary_digits(number / 2) }
}
