// Splits an angle into whole steps and a small remainder, by Payne and Hanek's method. It
// multiplies in integers, and only by the digits of 1/pi that can affect the part that's less than
// a turn. So it takes the same time for any angle, and is accurate however near a multiple of pi.

import big { Nat }
import ./circle { quarter_turn }
import ./expansion

pub const full_turn = 4 * quarter_turn

pub type Step = Int where 0 <= it < full_turn

// The angle is `steps + fraction` steps, plus whole turns. The fraction is at most a half.
pub data Reduced<n> { steps: Step, fraction: [F64; n] }

// A digit has 52 bits, so that it fits a double even when it's been rounded up.
const digit_bits = 52
const digit_mask = (1 << digit_bits) - 1

type Digit = Int where 0 <= it <= digit_mask

// The digits of the number of steps in a radian. The zeros before its units' digit are for the
// smallest doubles, and its fraction is long enough for the largest.
const units_at = 21
const digit_count = 63

const steps_per_radian =
  digits_of(circle.steps_per_radian((digit_count - 1 - units_at) * digit_bits))

fn digits_of(number: Nat) -> [Digit; digit_count] {
  var digits: [Digit; digit_count] = [0; digit_count]
  for i in 0..digit_count {
    digit = number.shr((digit_count - 1 - i) * digit_bits).low_bits(digit_bits)
    digits[i] = Int(digit.to_u64() else panic("a digit has 52 bits"))
  }

  digits
}

// Cutting off the rest of the digits spoils this many bits of the last ones.
const spoiled_bits = 55

// With this many digits, what's spoiled is far below the smallest double.
const all_digits = 23

// Takes finite words. Its 3n + 1 digits after the point leave n good words even if the first 194
// bits cancel (or 400, for four words). Since n words have only 64n bits to choose, the closest of
// them should cancel about that many, but nothing rests on that.
pub fn reduce<n>(words: [F64; n]) -> Reduced<n> {
  require 2 <= n <= 4

  reduce_from<n, 3 * n + 2>(words)
}

// Tries `count` digits, and then all of them if the spoiled bits come within 8 of the last word.
inline fn reduce_from<n, count>(words: [F64; n]) -> Reduced<n> {
  require 2 <= n <= 4, n + 3 <= count <= all_digits

  reduced = to_words<n, count>(in_steps<n, count>(words))
  least_good = 1.0.ldexp(spoiled_bits + 8 + 53 * n - digit_bits * (count - 1))
  if reduced.fraction[0].abs() >= least_good { reduced } else { reduce_in_full(words) }
}

fn reduce_in_full<n>(words: [F64; n]) -> Reduced<n> {
  require 2 <= n <= 4

  to_words<n, all_digits>(in_steps<n, all_digits>(words))
}

// The first digit counts whole steps.
inline fn in_steps<n, count>(words: [F64; n]) -> [Int; count] {
  var digits = [0; count]
  for word in words { add_steps(edit digits, word) }

  // Each digit is left between minus a half and a half of the one before, which rounds to nearest.
  for i in reverse 1..count {
    carry = (digits[i] + (1 << (digit_bits - 1))) >> digit_bits
    digits[i] -= carry << digit_bits
    digits[i - 1] += carry
  }

  digits
}

inline fn to_words<n, count>(digits: [Int; count]) -> Reduced<n> {
  require n >= 2, count >= n + 3

  var first = 1
  while first + n + 2 < count and digits[first] == 0 { first += 1 }

  var terms = [0.0; n + 2]
  for i in 0..n + 2 {
    terms[i] = F64(digits[first + i]).ldexp(-digit_bits * (first + i))
  }

  Reduced { steps: digits[0] & (full_turn - 1), fraction: expansion.round_sum<n, n + 2>(terms) }
}

// Adds a word's worth of steps to the digits, without carrying. What's above the first digit is
// whole turns, so it's left out.
inline fn add_steps<count>(edit digits: [Int; count], word: F64) {
  // The word is mantissa * 2^exponent.
  field = Int((word.bits() >> 52) & 0x7ff)
  size = Int(word.bits() & digit_mask) + (if field == 0 { 0 } else { 1 << 52 })
  mantissa = if word < 0.0 { -size } else { size }
  exponent = max(field, 1) - 1075

  position = exponent + units_at * digit_bits
  start = position / digit_bits
  shift = position % digit_bits
  for i in 0..count {
    high = (steps_per_radian[start + i] <<% shift) & digit_mask
    low = steps_per_radian[start + i + 1] >> (digit_bits - shift)
    product = i128(mantissa) * (high | low)
    digits[i] += Int(product & digit_mask)
    if i > 0 { digits[i - 1] += Int(product >> digit_bits) }
  }
}
