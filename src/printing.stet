// Writes a number's words as decimal text. It rounds once, from their exact sum, with ties to even.

import ./fixed_point
import ./places { Places, place_count, point }

pub type DigitCount = Size where it >= 1

// Room for a sign, a point and an exponent.
const extra_size = "-.e-324".size

// Exactly `count` digits and an exponent, as in "1.2500e1".
pub fn scientific(words: [F64], count: DigitCount) -> Text {
  if words[0].is_nan() { return "NaN" }

  var size = Places {}
  round(words, count, edit size)
  with_exponent(words[0] < 0.0, size, count)
}

// At most `count` digits, as in "12.5". It has an exponent only if it's very large or small.
pub fn brief(words: [F64], count: DigitCount) -> Text {
  if words[0].is_nan() { return "NaN" }

  var size = Places {}
  round(words, count, edit size)
  if not (-7 < exponent(size) < 21) {
    return with_exponent(words[0] < 0.0, size, size.end - size.start)
  }

  whole = size.digits[min(size.start, point - 1)..point]
  to_text(with_point(words[0] < 0.0, whole, size.digits[point..max(size.end, point)]))
}

// All the digits, of which there may be nearly 1,400.
pub fn exact(words: [F64]) -> Text { brief(words, place_count) }

// Leaves from one to `count` digits in new places. Only a zero's begin or end with 0.
fn round(words: [F64], count: DigitCount, edit size: Places) {
  if words[0] == 0.0 {
    size.start = point - 1
    return
  }

  fixed_point.write_places(words, count, edit size)
  if size.end - size.start > count { round_at(edit size, size.start + count) }
  size.trim_end()
}

// Drops the digits from `cut` on.
fn round_at(edit size: Places, cut: Int) {
  first_dropped = size.digits[cut]
  is_upward = if first_dropped == '5' {
    size.has_more
      or size.digits[cut + 1..size.end].any(digit => digit != '0')
      or (size.digits[cut - 1] - '0') % 2 == 1
  } else {
    first_dropped > '5'
  }

  size.digits[cut..size.end].fill('0')
  size.end = cut

  var at = cut - 1
  size.digits[at] += u8(is_upward)
  while size.digits[at] > '9' {
    size.digits[at] = '0'
    at -= 1
    size.digits[at] += 1
  }

  size.start = min(size.start, at)
}

fn exponent(size: Places) -> Int { point - 1 - size.start }

fn with_exponent(is_negative: Bool, size: Places, count: Size) -> Text {
  digits = size.digits[size.start..size.end]
  var out = with_point(is_negative, digits[..1], digits[1..])
  if count > digits.size {
    if digits.size == 1 { out.push('.') }
    out.grow_by(count - digits.size, '0')
  }

  out.push('e')
  out.extend_number(exponent(size), 10)
  to_text(out)
}

inline fn with_point(is_negative: Bool, whole: [u8], fraction: [u8]) -> List<u8> {
  var out = List<u8>()
  out.reserve_exact(whole.size + fraction.size + extra_size)
  if is_negative { out.push('-') }
  out.extend(whole)
  if not fraction.is_empty() {
    out.push('.')
    out.extend(fraction)
  }

  out
}

fn to_text(take ascii: List<u8>) -> Text { ascii.into_text() else panic("a number is ASCII") }
