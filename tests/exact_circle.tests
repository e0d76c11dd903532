// Pi, sine and cosine, the slow way. It shares no formula or table with the package.

import big { Integer }
import ./exact { Exact }

// Enough for the largest angle, with 1,200 bits to spare.
const pi_bits = 2300

// Gauss's formula.
pub const pi = Exact {
  mantissa: arccotangent(18)
    .mul_int(48)
    .add(arccotangent(57).mul_int(32))
    .sub(arccotangent(239).mul_int(20)),
  exponent: -pi_bits,
}

fn arccotangent(x: Int) -> Integer {
  var total = Integer.from_int(0)
  var power = nearest_quotient(Exact.power_of_two(pi_bits), Exact.whole(x))
  for k in 0..pi_bits / 8 {
    term = over(power, 2 * k + 1)
    total = if k % 2 == 0 { total.add(term) } else { total.sub(term) }
    power = over(power, x * x)
  }

  total
}

pub fn over(a: Integer, b: Int) -> Integer {
  a.div_rounded(Integer.from_int(b), :half_even) else panic("no divisor here is zero")
}

pub fn nearest_quotient(a: Exact, b: Exact) -> Integer {
  exponent = min(a.exponent, b.exponent)
  a.in_units(exponent).div_rounded(b.in_units(exponent), :half_even) else panic("b is zero")
}

// The nearest whole number of `unit`s, and what's left.
pub fn split(angle: Exact, unit: Exact) -> (Integer, Exact) {
  count = nearest_quotient(angle, unit)
  (count, angle.sub(unit.mul(Exact { mantissa: count, exponent: 0 })))
}

pub fn modulo(x: Integer, size: Int) -> Int {
  x.div_rem_floor(Integer.from_int(size))?.remainder.to_int() else panic("size is zero")
}

// The multiple of a right angle that's nearest to `angle`.
pub fn nearest_right_angle(angle: Exact) -> Exact { angle.sub(split(angle, pi.scaled(-1)).1) }

// The sine and cosine, each to about 300 significant bits.
pub fn sin_cos(angle: Exact) -> (Exact, Exact) {
  (right_angles, rest) = split(angle, pi.scaled(-1))
  sine = rest.mul(series(rest, 1))
  cosine = series(rest, 0)
  match modulo(right_angles, 4) {
    0 => (sine, cosine)
    1 => (cosine, sine.neg())
    2 => (sine.neg(), cosine.neg())
    else => (cosine.neg(), sine)
  }
}

const series_bits = 320

// Taylor's series for cos x if the first degree is 0, or for (sin x) / x if it's 1.
fn series(x: Exact, first_degree: Int) -> Exact {
  square = x.mul(x).in_units(-series_bits)
  var term = Integer.from_int(1).shl(series_bits)
  var total = Integer.from_int(0)
  var degree = first_degree
  while not term.is_zero() {
    total = total.add(term)
    term = over(term.mul(square).shr(series_bits), -(degree + 1) * (degree + 2))
    degree += 2
  }

  Exact { mantissa: total, exponent: -series_bits }
}

// The angle of a point other than the origin, from a guess that's within 2^-100 of it. The guess is
// mended by the tangent of its error, so a worse one still ends up far from where it was. It's none
// if the guess is a right angle or more away.
pub fn angle_near(guess: Exact, x: Exact, y: Exact) -> Exact? {
  (sine, cosine) = sin_cos(guess)
  along = x.mul(cosine).add(y.mul(sine))
  across = y.mul(cosine).sub(x.mul(sine))
  if along.mantissa.sign() <= 0 { return none }

  guess.add(Exact { mantissa: nearest_quotient(across.scaled(1400), along), exponent: -1400 })
}
