import big { Integer }
import multidouble { DoubleDouble, QuadDouble, Real }
import random
import ./bounds { is_close_to_ratio }
import ./exact { Exact }

test "a tenth has the words that exact fractions give" {
  expect DoubleDouble.parse("0.1").words == [0.1, -5.551115123125783e-18]
  expect QuadDouble.parse("0.1").words
    == [0.1, -5.551115123125783e-18, 3.0814879110195775e-34, -1.7105694144590053e-50]
}

test "a number can be written in several ways" {
  text =
    each("12.5", "+12.5", "0012.500", "125e-1", "1.25E+1", ".125e2", "125.e-0000000000000000000001")
  expect QuadDouble.parse(text) == QuadDouble.from_float(12.5)
}

test "anything else is refused" {
  text = each(
    "",
    "-",
    ".",
    "e5",
    "1e",
    "1e+",
    "--1",
    "+-1",
    "++1",
    "1.2.3",
    "1e2e3",
    "1E2e3",
    "1e2.5",
    " 1",
    "1 ",
    "1_000",
    "0x10",
    "NaN",
    "inf",
    "١",
  )
  expect QuadDouble.parse(text) fails :malformed
  expect DoubleDouble.parse(text) fails :malformed
}

test "what's read is within the last word's rounding of what was written" (seed: Int) {
  var rng = random.new(seed), digits = if rng.chance(0.5) { "-" } else { "+" }
  for _ in 0..rng.between(1, 80) { digits.add_int(rng.below(10)) }
  power = rng.between(-400, 220)

  ten = Integer.from_int(10)
  size = Integer.parse_decimal(digits.trim_prefix("+")) else panic("those are digits")
  numerator = Exact { mantissa: size.mul(ten.pow(max(power, 0))), exponent: 0 }
  denominator = Exact { mantissa: ten.pow(max(-power, 0)), exponent: 0 }
  text = "{digits}e{power}"
  expect is_close_to_ratio(DoubleDouble.parse(text).words, numerator, denominator, 106)
  expect is_close_to_ratio(QuadDouble.parse(text).words, numerator, denominator, 212)
}

test "the last of thousands of digits can break a tie" {
  // 2^200 + 2^53 + 1 is halfway between two double-doubles.
  two = Integer.from_int(2)
  tie = two.pow(200).add(two.pow(53)).add_int(1).decimal()
  zeros = "0".repeat(6000)
  expect DoubleDouble.parse("{tie}.{zeros}").words == [1.0.ldexp(200), 9007199254740992.0]
  expect DoubleDouble.parse("{tie}.{zeros}1").words == [1.0.ldexp(200), 9007199254740994.0]
}

test "a number that's too large is refused" {
  expect QuadDouble.parse("1.7976931348623158e308").to_float() == F64.max_value()
  text = each("1.7976931348623159e308", "-1e309", "1e9223372036854775807", "1e99999999999999999999")
  expect QuadDouble.parse(text) fails :too_large
  expect DoubleDouble.parse(text) fails :too_large
}

fn refusal<T: Real>(text: Str) -> Text? {
  _ = T.parse(text) catch e { return "{e}" }
  none
}

test "a refusal says why, at each precision" {
  (text, message) =
    each(("1,5", "not a decimal number"), ("1e309", "the number is beyond the largest double"))
  expect refusal<F64>(text) == message
  expect refusal<DoubleDouble>(text) == message and refusal<QuadDouble>(text) == message
}

test "a number that's too small underflows as a double does" {
  expect QuadDouble.parse("2.5e-324") == QuadDouble.from_float(5e-324)
  text =
    each("2.4e-324", "1e-1076", "1e-1077", "-1e-99999999999999999999", "0e99999999999999999999")
  expect QuadDouble.parse(text) == QuadDouble.from_float(0.0)
}

test "digits can make up for a large exponent" {
  zeros = "0".repeat(6000)
  expect QuadDouble.parse("3{zeros}e-6000") == QuadDouble.from_float(3.0)
  expect QuadDouble.parse("0.{zeros}3e6001") == QuadDouble.from_float(3.0)
}

test "the last place of the finest tie is read" {
  // 3 * 2^-1075 is halfway between the two smallest doubles, and needs all of its 1,075 places.
  tie = Integer.from_int(5).pow(1075).mul_int(3)
  expect DoubleDouble.parse("{tie}e-1075") == DoubleDouble.from_float(1e-323)
  expect DoubleDouble.parse("{tie.sub_int(1)}999e-1078") == DoubleDouble.from_float(5e-324)
}
