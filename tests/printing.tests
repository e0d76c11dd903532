import big { Integer }
import multidouble { DoubleDouble, QuadDouble, Real }
import random
import ./exact { Exact }
import ./numbers { dense_sample }
import ./samples { any_exponent }

fn printed(text: Str) -> Text { "{QuadDouble.parse(text)}" }

test printed {
  "0"          => "0"
  "-0.0"       => "0"
  "1200"       => "1200"
  "-12.50"     => "-12.5"
  "0.1"        => "0.1"
  "-0.000001"  => "-0.000001"
  "0.00000012" => "1.2e-7"
  "1e20"       => "100000000000000000000"
  "-1e21"      => "-1e21"
  "1.5e300"    => "1.5e300"
}

fn scientific(x: F64, digits: Int) -> Text { DoubleDouble.from_float(x).to_scientific(digits) }

test scientific {
  0.0, 3    => "0.00e0"
  12.5, 5   => "1.2500e1"
  12.5, 2   => "1.2e1"
  -13.5, 2  => "-1.4e1"
  9.96, 2   => "1.0e1"
  0.75, 1   => "8e-1"
  5e-324, 4 => "4.941e-324"
}

test "a third prints at each precision" {
  expect "{DoubleDouble.from_float(1.0).div(DoubleDouble.from_float(3.0))}" == "0." + "3".repeat(31)
  expect "{QuadDouble.from_float(2.0).div(QuadDouble.from_float(3.0))}"
    == "0." + "6".repeat(62) + "7"
}

test "a distant word breaks a decimal tie" {
  expect DoubleDouble.from_words([12.5, 1e-300]).to_scientific(2) == "1.3e1"
  expect DoubleDouble.from_words([13.5, -1e-300]).to_scientific(2) == "1.3e1"
}

test "NaN prints as NaN" {
  nan = QuadDouble.from_float(F64.nan())
  expect ["{nan}", nan.to_scientific(5), nan.to_exact_text()].all(text => text == "NaN")
}

test "exact text reads back as the same words" (seed: Int) {
  var rng = random.new(seed)
  long = dense_sample(edit rng, any_exponent(edit rng))
  short = long.to_double_double()
  expect QuadDouble.parse(long.to_exact_text()) == long
  expect DoubleDouble.parse(short.to_exact_text()) == short
}

test "the longest exact text reads back" {
  widest = QuadDouble.from_words([F64.max_value(), 1.0.ldexp(970), -1.0, 5e-324])
  longest = QuadDouble.from_words([F64.max_value(), -1e100, 1.0, 5e-324])
  expect QuadDouble.parse(longest.to_exact_text()) == longest
  expect QuadDouble.parse(widest.to_exact_text()) == widest
}

test "31 or 63 digits print as they were written" (seed: Int) {
  var rng = random.new(seed), digits = ""
  for _ in 0..61 {
    digits.add_int(if rng.chance(0.5) { 9 } else { rng.below(10) })
  }

  first = rng.between(1, 9)
  power = if rng.chance(0.5) { rng.between(21, 307) } else { rng.between(-250, -7) }

  short = "{first}.{digits.first_bytes(29)}7e{power}"
  long = "{first}.{digits}7e{power}"
  expect "{DoubleDouble.parse(short)}" == short and "{QuadDouble.parse(long)}" == long
}

test "rounded digits are within half a unit of the last one" (seed: Int) {
  var rng = random.new(seed)
  x = dense_sample(edit rng, any_exponent(edit rng)).abs()
  count = rng.between(1, 80)
  text = x.to_scientific(count)
  (mantissa, exponent) = text.cut('e')
  digits = mantissa.replace(".", "")
  expect digits.size == count

  // Both sides are multiplied by 10^500, so that they have no decimal fractions.
  ten = Integer.from_int(10)
  place = (exponent?.to_int() else panic("there's an exponent")) + 1 - count
  unit = Exact { mantissa: ten.pow(500 + place), exponent: 0 }
  written = Exact {
    mantissa: Integer.parse_decimal(digits) else panic("those are digits"),
    exponent: 0,
  }

  truth = Exact.sum_of(x.words).mul(Exact { mantissa: ten.pow(500), exponent: 0 })
  expect written.mul(unit).sub(truth).abs().is_at_most(unit.scaled(-1))
}
