// The steps that show why no sum of scores overflows.

part of score

proof fn digits_rise(less: Int, more: Int) {
  require less <= more
  claim binary_digits(less) <= binary_digits(more)

  if less > 0 { digits_rise(less / 2, more / 2) }
}

proof fn digits_below(number: Int, digits: Int) {
  require digits >= 0, number < 1 << digits
  claim binary_digits(number) <= digits

  if number > 0 { digits_below(number / 2, digits - 1) }
}

proof fn splitting_has_room(lighter: Int, heavier: Int) {
  require 0 <= lighter <= heavier
  claim max_score(lighter) + max_score(heavier) + lighter * max_gain_per_weight
    <= max_score(lighter + heavier)

  digits_rise(2 * lighter, lighter + heavier)
  digits_rise(heavier, lighter + heavier)
}

// The limits of two boxes that share a weight fit in a Score together.
pub proof fn scores_fit(a: Int, b: Int) {
  require a >= 0, b >= 0, a + b <= Int.max_value()
  claim max_score(a) >= 0 and max_score(b) >= 0
  claim max_score(a) + max_score(b) <= max_score(a + b) <= i128.max_value()

  splitting_has_room(min(a, b), max(a, b))
  digits_below(a + b, 63)
}
