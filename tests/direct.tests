// What README.md lists for a plain double, asked for outside a generic routine. There a name is
// looked up on the double itself, and may find something other than Real's.

import multidouble { Real }

test "a double's pi, precision and huge sines can be had as README.md says" {
  expect F64.pi == 3.141592653589793 and F64.precision == 53
  expect Real.sin(1e22) == -0.8522008497671888 and Real.cos(1e22) == 0.523214785395139
}

// The sine, the cosine and the sign are left out, as README.md has them written with `Real.`.
fn generic_answers<T: Real>(x: T, y: T) -> List<T> {
  [
    x.add(y),
    x.sub(y),
    x.mul(y),
    x.div(y),
    x.neg(),
    x.abs(),
    x.sqrt(),
    x.exp(),
    x.ln(),
    x.pow(y),
    x.sin_cos().0,
    x.sin_cos().1,
    x.atan2(y),
    x.wrap_angle(),
    x.smaller(y),
    x.larger(y),
    x.limit(y, T.pi),
    T.from_float(x.to_float()),
    T.from_int(T.precision),
    T.parse("0.1"),
  ]
}

test "all else that's listed compiles, and gives what a generic routine gets" (x: F64, y: F64) {
  direct = [
    x.add(y),
    x.sub(y),
    x.mul(y),
    x.div(y),
    x.neg(),
    x.abs(),
    x.sqrt(),
    x.exp(),
    x.ln(),
    x.pow(y),
    x.sin_cos().0,
    x.sin_cos().1,
    x.atan2(y),
    x.wrap_angle(),
    x.smaller(y),
    x.larger(y),
    x.limit(y, F64.pi),
    F64.from_float(x.to_float()),
    F64.from_int(F64.precision),
    F64.parse("0.1"),
  ]
  expect direct.map(answer => answer.bits()) == generic_answers(x, y).map(answer => answer.bits())
}

test "a double's own sine and cosine end at 2^53, and Real's don't" {
  last = each(1.0, -1.0).ldexp(53)
  expect last.sin().is_near(Real.sin(last), 1e-15) and last.cos().is_near(Real.cos(last), 1e-15)

  beyond = last.nextafter(2.0 * last)
  expect beyond.sin().is_nan() and beyond.cos().is_nan()
  expect Real.sin(beyond).is_finite() and Real.cos(beyond).is_finite()
}
