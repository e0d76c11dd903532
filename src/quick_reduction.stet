// Reduces an everyday angle in floating point, with one more word than the answer has. That nearly
// always shows what reduction.reduce would return, and otherwise it's called.

import ./circle
import ./error_free { ordered_two_sum, two_product }
import ./expansion { is_short_of_halfway }
import ./reduction { Reduced, full_turn }

const steps_per_radian = circle.steps_per_radian_words<5>()

// With more steps than this, the extra word has too few bits left to decide anything.
const most_steps = 1.0.ldexp(36)

// Adding this rounds to a whole number, which is then in the sum's low bits.
const rounder = 1.5.ldexp(52)

// The product is added up in levels, each this much smaller than the last. That's 2^5 more than a
// word's share, which leaves room for the 23 terms of the longest level.
const level_ratio = 1.0.ldexp(-48)

// Takes finite words, of an angle that's over half a step.
pub inline fn reduce<n>(words: [F64; n]) -> Reduced<n> {
  require 2 <= n <= 4

  try_reduce(words) else reduction.reduce(words)
}

inline fn try_reduce<n>(words: [F64; n]) -> Reduced<n>? {
  require 2 <= n <= 4

  if not ((words[0] * steps_per_radian[0]).abs() < most_steps) { return none }

  Estimate { rounded, fraction, rest, doubt } = estimate(words)
  last = fraction[n - 1]
  if not (last + (rest + doubt) == last + (rest - doubt) and fraction[0].abs() < 0.4999999) {
    return none
  }

  for i in 1..n {
    if not is_short_of_halfway(fraction[i - 1], fraction[i]) { return none }
  }

  Reduced { steps: Int(rounded.bits() & (full_turn - 1)), fraction }
}

// The angle is `rounded - rounder` whole steps, plus `fraction` and `rest`. The last level's
// roundings, and all that's left out here or by reduction.reduce, come to under half of `doubt`.
type Estimate<n> { rounded: F64, fraction: [F64; n], rest: F64, doubt: F64 }

inline fn estimate<n>(words: [F64; n]) -> Estimate<n> {
  require 2 <= n <= 4

  (steps, first_error) = two_product(words[0], steps_per_radian[0])

  // Each level but the last starts at an anchor that's over twice all its terms. So its sums are
  // ordered, and taking the anchor away again is exact.
  var anchors = [0.0; n], levels = [0.0; n], anchor = steps
  for level in 0..n {
    anchor *= level_ratio
    if level < n - 1 { (anchors[level], levels[level]) = (anchor, anchor) }
  }

  add_term(edit levels, 0, first_error)
  for level in 0..n {
    for i in 0..n {
      if i <= level + 1 {
        (product, error) = two_product(words[i], steps_per_radian[level + 1 - i])
        add_term(edit levels, level, product)
        if level < n - 1 { add_term(edit levels, level + 1, error) }
      }
    }
  }

  rounded = steps + rounder
  var fraction = [0.0; n], rest = steps - (rounded - rounder)
  for i in 0..n {
    (fraction[i], rest) = ordered_two_sum(rest, levels[i] - anchors[i])
  }

  Estimate { rounded, fraction, rest, doubt: anchor * level_ratio }
}

// Adds a term to a level, and each rounding error to the next. Only the last level loses anything.
inline fn add_term<n>(edit levels: [F64; n], first: Int, term: F64) {
  require n >= 1

  var rest = term
  for level in 0..n - 1 {
    if level >= first { (levels[level], rest) = ordered_two_sum(levels[level], rest) }
  }

  levels[n - 1] += rest
}
