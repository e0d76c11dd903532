// The checks of arithmetic that a double-double and a quad-double share.

import multidouble { DoubleDouble, QuadDouble, Real }
import ./bounds { is_close, is_close_to_ratio, is_close_to_root }
import ./numbers { Worded, exact_value }

// An operation's error may be 2^-n of the true answer, for the n that's given here.
pub data Bounds { sum: Int, product: Int, quotient: Int, root: Int }

pub fn check_operations<T: Worded>(bits: Bounds, a: T, b: T) {
  (x, y) = (exact_value(a), exact_value(b))
  expect is_close(a.add(b).all_words(), x.add(y), bits.sum)
  expect is_close(a.sub(b).all_words(), x.sub(y), bits.sum)
  expect is_close(a.mul(b).all_words(), x.mul(y), bits.product)
  if b != T.from_float(0.0) {
    expect is_close_to_ratio(a.div(b).all_words(), x, y, bits.quotient)
  }

  expect is_close_to_root(a.abs().sqrt().all_words(), x.abs(), bits.root)
  expect exact_value(a.neg()).equals(x.neg()) and exact_value(a.abs()).equals(x.abs())
  expect (a < b) == (x.compare(y) < 0) and (a == b) == x.equals(y)
}

fn out_of_range<T: Real>() -> List<T> {
  (zero, one, huge) = (T.from_float(0.0), T.from_float(1.0), T.from_float(F64.max_value()))
  [
    huge.add(huge),
    huge.mul(huge),
    huge.div(T.from_float(0.5)),
    one.div(zero),
    zero.div(zero),
    one.neg().sqrt(),
    T.from_float(F64.infinity()),
  ]
}

fn expect_stays_nan<T: Real>(bad: T, is_nan: fn(T) -> Bool) {
  one = T.from_float(1.0)
  results = [
    bad,
    bad.neg(),
    bad.abs(),
    bad.sqrt(),
    one.add(bad),
    bad.sub(bad),
    T.from_float(0.0).mul(bad),
    one.div(bad),
    bad.div(one),
  ]
  expect results.all(result => is_nan(result) and result.to_float().is_nan())
  expect bad != bad and not (bad < one or bad <= one or bad > one or bad >= one)
}

test "a double-double that's out of range is NaN, and stays so" {
  bad = each(out_of_range<DoubleDouble>() + [DoubleDouble.from_words([1.0, F64.nan()])])
  expect_stays_nan(bad, x => x.is_nan())
}

test "a quad-double that's out of range is NaN, and stays so" {
  from_nan = [
    QuadDouble.from_words([1.0, 0.0, 0.0, F64.nan()]),
    QuadDouble.from_double_double(DoubleDouble.from_float(F64.nan())),
  ]
  bad = each(out_of_range<QuadDouble>() + from_nan)
  expect_stays_nan(bad, x => x.is_nan())
  expect bad.to_double_double().is_nan()
}
