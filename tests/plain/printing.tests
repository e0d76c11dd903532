// Printing in its plainest form. The package has to give the same text.

import big { Integer }
import ../../src/big_words

pub type DigitCount = Size where it >= 1

// The number D.DDD times 10^exponent. Only a zero's digits begin or end with 0.
type Digits { is_negative: Bool, digits: Text, exponent: Int } where digits.size >= 1

// Exactly `count` digits and an exponent, as in "1.2500e1".
pub fn scientific(words: [F64], count: DigitCount) -> Text {
  number = digits_of(words) else return "NaN"
  rounded = number.rounded(count)
  rounded.with_exponent(rounded.digits.pad_end(count, '0'))
}

// At most `count` digits, as in "12.5".
pub fn brief(words: [F64], count: DigitCount) -> Text {
  number = digits_of(words) else return "NaN"
  number.rounded(count).text()
}

// All the digits, of which there may be nearly 1,400.
pub fn exact(words: [F64]) -> Text {
  number = digits_of(words) else return "NaN"
  number.text()
}

fn digits_of(words: [F64]) -> Digits? {
  if words.any(word => word.is_nan()) { return none }

  units = big_words.to_units(words)
  zeros = units.magnitude.trailing_zeros()
    else return Digits { is_negative: false, digits: "0", exponent: 0 }

  // Dividing by 2^places is multiplying by 5^places and moving the point.
  places = max(big_words.unit_bits - zeros, 0)
  whole = units.shr(big_words.unit_bits - places).mul(Integer.from_int(5).pow(places))
  Digits.of(whole, -places)
}

// The digits of whole * 10^power, which isn't zero.
fn Digits.of(whole: Integer, power: Int) -> Digits {
  all = whole.abs().decimal()
  last = all.bytes.find_last_where(digit => digit != '0') else panic("the number isn't zero")
  Digits {
    is_negative: whole.negative,
    digits: all.first_bytes(last + 1),
    exponent: power + all.size - 1,
  }
}

fn Digits.rounded(self, count: DigitCount) -> Digits {
  if @digits.size <= count { return self }

  size = Integer.parse_decimal(@digits) else panic("words have fewer digits than big reads")
  step = Integer.from_int(10).pow(@digits.size - count)
  kept = size.div_rounded(step, :half_even) else panic("a power of ten isn't zero")
  Digits.of(if @is_negative { kept.neg() } else { kept }, @exponent + 1 - count)
}

// It has an exponent only if it's very large or small.
fn Digits.text(self) -> Text {
  if not (-7 < @exponent < 21) { return @with_exponent(@digits) }
  if @exponent < 0 { return "{@sign()}0.{"0".repeat(-@exponent - 1)}{@digits}" }
  @sign() + with_point(@digits.pad_end(@exponent + 1, '0'), @exponent + 1)
}

fn Digits.with_exponent(self, digits: Str) -> Text {
  "{@sign()}{with_point(digits, 1)}e{@exponent}"
}

fn Digits.sign(self) -> Text {
  if @is_negative { "-" } else { "" }
}

fn with_point(digits: Str, whole_size: Size) -> Text {
  if digits.size <= whole_size { return digits }
  "{digits.first_bytes(whole_size)}.{digits.last_bytes(digits.size - whole_size)}"
}
