// Parsing in its plainest form. The package has to give the same words.

import big { Integer }
import ../../src/big_words
import ../../src/parsing { ParseError }

// Every double is below 10^309.
const most_whole_digits = 309

// Every point where rounding changes direction is a multiple of 2^-1075, which has this many
// decimal places. Later digits only matter by not all being zero, so long text takes linear time.
const deciding_places = 1075

// No text is long enough for its digits to make up for an exponent of this size.
const decisive_exponent = 1 << 60

// Reads text such as "-12.5" or ".3e-7", and rounds it to n words.
pub fn parse<n>(text: Str) -> [F64; n] fails ParseError {
  require n >= 2

  (is_negative, unsigned) = split_sign(text)
  (mantissa, power) = if unsigned.has('E') { unsigned.cut('E') } else { unsigned.cut('e') }
  exponent = if power is some(written) { parse_exponent(written) } else { 0 }
  (whole, after_point) = mantissa.cut('.')
  fraction = after_point else ""
  all_digits = whole + fraction
  if not is_digits(all_digits) { fail :malformed }

  // The number is 0.DIGITS times 10^point.
  first = all_digits.bytes.find_where(digit => digit != '0') else return [0.0; n]
  point = whole.size - first + exponent
  if point > most_whole_digits { fail :too_large }
  if point < -deciding_places { return [0.0; n] }

  digits = shortened(all_digits.bytes[first..], point + deciding_places)
  size = to_integer(digits)
  scale = point - digits.size
  ten = Integer.from_int(10)
  numerator = (if is_negative { size.neg() } else { size }).mul(ten.pow(max(scale, 0)))
  big_words.from_ratio<n>(numerator, ten.pow(max(-scale, 0))) else fail :too_large
}

fn parse_exponent(text: Str) -> Int fails ParseError {
  (is_negative, digits) = split_sign(text)
  if not is_digits(digits) { fail :malformed }
  size = min(digits.to_int() else decisive_exponent, decisive_exponent)
  if is_negative { -size } else { size }
}

fn split_sign(text: Str) -> (Bool, Str) {
  if text.strip_prefix("-") is some(rest) { (true, rest) } else { (false, text.trim_prefix("+")) }
}

fn is_digits(text: Str) -> Bool {
  not text.is_empty() and text.bytes.all(byte => byte.is_digit())
}

// The first `count` digits, and then a 1 if any of the others isn't zero.
fn shortened(digits: [u8], count: Size) -> List<u8> {
  var kept = copy digits.first_items(count)
  if digits[kept.size..].any(digit => digit != '0') { kept.push('1') }
  kept
}

fn to_integer(digits: [u8]) -> Integer {
  Integer.parse_decimal(digits.utf8_lossy()) else panic("the digits were checked and shortened")
}
