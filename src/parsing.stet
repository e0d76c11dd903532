// Reads decimal text as a number's words.

import ./fixed_point
import ./places { Places, place_count, point }

pub type ParseError = malformed | too_large

ParseError is Shown {
  fn text(self) -> Text {
    match self {
      :malformed => "not a decimal number"
      :too_large => "the number is beyond the largest double"
    }
  }
}

// Every double is below 10^309.
const most_whole_digits = 309

// No text is long enough for its digits to make up for an exponent of this size.
const decisive_exponent = 1 << 60

const any_digit = ascii_set("0123456789")

// Reads text such as "-12.5" or ".3e-7", and rounds it to n words. Long text takes linear time.
pub fn parse<n>(text: Str) -> [F64; n] fails ParseError {
  require n >= 2

  (is_negative, unsigned) = split_sign(text.bytes)
  (whole, after_whole) = split_digits(unsigned)
  (fraction, rest) = split_digits(after_whole.strip_prefix(".") else after_whole)
  if whole.is_empty() and fraction.is_empty() { fail :malformed }
  exponent = if rest.is_empty() { 0 } else { parse_exponent(rest) }

  var size = Places { start: place_count, end: 0 }
  put(whole, point - exponent - whole.size, edit size)
  put(fraction, point - exponent, edit size)
  if size.start >= size.end { return [0.0; n] }

  size.trim_end()
  fixed_point.read_places<n>(size, is_negative) else fail :too_large
}

// Puts digits in their places, where the first one belongs at `place`.
inline fn put(digits: [u8], place: Int, edit size: Places) fails ParseError {
  zeros = digits.find_where(digit => digit != '0') else return
  if place + zeros < point - most_whole_digits { fail :too_large }

  start = min(place + zeros, place_count)
  kept = digits[zeros..].first_items(place_count - start)
  size.digits[start..start + kept.size].copy_from(kept)
  (size.start, size.end) = (min(size.start, start), start + kept.size)
  if digits[zeros + kept.size..].any(digit => digit != '0') { size.has_more = true }
}

// Reads text such as "e-7".
fn parse_exponent(text: [u8]) -> Int fails ParseError {
  if text is not ['e' | 'E', ..] { fail :malformed }
  (is_negative, digits) = split_sign(text[1..])
  if digits.is_empty() or not digits.all(byte => byte.is_digit()) { fail :malformed }
  size = min(digits.parse_digits(10) else decisive_exponent, decisive_exponent)
  if is_negative { -size } else { size }
}

fn split_sign(text: [u8]) -> (Bool, [u8]) {
  first = text.first() else return (false, text)
  (first == '-', text[Int((first == '-') | (first == '+'))..])
}

fn split_digits(text: [u8]) -> ([u8], [u8]) {
  end = text.skip(0, any_digit)
  (text[..end], text[end..])
}
