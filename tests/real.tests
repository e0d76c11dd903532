import multidouble { DoubleDouble, QuadDouble, Real }
import ./exact { Exact }

// Rump's polynomial, whose terms cancel through 121 bits. Its true value is -54767/66192.
fn rump<T: Real>() -> F64 {
  a = T.from_int(77617)
  b = T.from_int(33096)
  a2 = a.mul(a)
  b2 = b.mul(b)
  b4 = b2.mul(b2)
  b6 = b4.mul(b2)
  inner = T.from_int(11).mul(a2).mul(b2).sub(b6).sub(T.from_int(121).mul(b4)).sub(T.from_int(2))
  whole = T.from_float(333.75).mul(b6).add(a2.mul(inner)).add(T.from_float(5.5).mul(b4).mul(b4))
  whole.add(a.div(b.add(b))).to_float()
}

test "one routine runs at each precision, and only the widest gets Rump's polynomial right" {
  truth = -54767.0 / 66192.0
  expect rump<QuadDouble>() == truth
  expect not rump<DoubleDouble>().is_near(truth, 1.0) and not rump<F64>().is_near(truth, 1.0)
}

fn golden_ratio<T: Real>() -> T { T.from_int(5).sqrt().add(T.from_int(1)).div(T.from_int(2)) }

test "README.md's sample program gets the digits that it shows" {
  expect "{golden_ratio<F64>()}" == "1.618033988749895"
  expect "{golden_ratio<DoubleDouble>()}" == "1.618033988749894848204586834366"
  expect QuadDouble.parse("0.1").sin().to_scientific(45)
    == "9.98334166468281523068141984106220269899153880e-2"
}

fn root_of<T: Real>(text: Str) -> Text { "{T.parse(text).neg().abs().sqrt()}" }

test "each precision reads and prints its own number of digits" {
  expect root_of<F64>("2") == "1.4142135623730951"
  expect root_of<DoubleDouble>("2") == "1.41421356237309504880168872421"
  expect root_of<QuadDouble>("2")
    .starts_with("1.414213562373095048801688724209698078569671875376948073176679")
}

test "a double reads the same text as the wider numbers do" {
  expect root_of<F64>(each("+4", "4.", ".4E+1", "400e-00000000000000000000002")) == "2"
  expect root_of<F64>(each("1e-99999999999999999999", "0e99999999999999999999")) == "0"
  expect root_of<F64>("inf") fails :malformed
  expect root_of<F64>("1e309") fails :too_large
}

fn sines_of<T: Real>(angle: F64) -> [F64; 4] {
  x = T.from_float(angle)
  [x.sin().to_float(), x.cos().to_float(), x.sin_cos().0.to_float(), x.sin_cos().1.to_float()]
}

test "a double's sine and cosine agree with a quad-double's, at any angle" {
  angle = each(0.5, -3.0, 1e22, 1e300)
  wide = sines_of<QuadDouble>(angle)
  for i, narrow in sines_of<F64>(angle) {
    expect (narrow - wide[i]).abs() <= 2.0 * F64.epsilon() * wide[i].abs()
  }
}

test "any integer converts exactly" (drawn: Int) {
  for n in [drawn, Int.min_value(), Int.max_value(), -1, (1 << 53) + 1] {
    expect Exact.sum_of(DoubleDouble.from_int(n).words).equals(Exact.whole(n))
    expect Exact.sum_of(QuadDouble.from_int(n).words).equals(Exact.whole(n))
  }
}

// These digits are from bc.
const pi_digits =
  "3.14159265358979323846264338327950288419716939937510582097494459230781640628620899"

fn has_pi<T: Real>() -> Bool { T.pi == T.parse(pi_digits) }

test "pi is right to the last word" {
  expect has_pi<F64>() and has_pi<DoubleDouble>() and has_pi<QuadDouble>()
}
