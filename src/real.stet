// Lets one routine run at each precision.

import math
import ../proofs/lanes
import ./double_double { DoubleDouble }
import ./parsing { ParseError }

// F64, DoubleDouble and QuadDouble are all Real.
pub trait Real: Plain + Ordered + Shown {
  // How many bits of a number are significant.
  const precision: Int
  const pi: Self

  from_float(x: F64) -> Self uses nothing
  from_int(n: Int) -> Self uses nothing
  parse(text: Str) -> Self fails ParseError uses nothing
  to_float(self) -> F64 uses nothing
  neg(self) -> Self uses nothing
  abs(self) -> Self uses nothing
  add(self, other: Self) -> Self uses nothing
  sub(self, other: Self) -> Self uses nothing
  mul(self, other: Self) -> Self uses nothing
  div(self, other: Self) -> Self uses nothing
  sqrt(self) -> Self uses nothing

  // e to this power, the natural logarithm, and this number to a power.
  exp(self) -> Self uses nothing
  ln(self) -> Self uses nothing
  pow(self, exponent: Self) -> Self uses nothing

  // Angles are in radians. If you need both, `sin_cos` shares most of the work.
  sin_cos(self) -> (Self, Self) uses nothing
  sin(self) -> Self uses nothing { @sin_cos().0 }
  cos(self) -> Self uses nothing { @sin_cos().1 }

  // `y.atan2(x)` is the angle of the point (x, y), from -pi to pi.
  atan2(self, x: Self) -> Self uses nothing

  // The same direction, from -pi to pi. An angle that's already there is left as it is.
  wrap_angle(self) -> Self uses nothing

  // One of the two numbers, and of equal ones the first. A NaN wins, so that it's never lost.
  inline smaller(self, other: Self) -> Self uses nothing {
    if other < self or is_nan(other) { other } else { self }
  }

  inline larger(self, other: Self) -> Self uses nothing {
    if other > self or is_nan(other) { other } else { self }
  }

  // This number, or the nearer limit if it's beyond both. The limits may come in either order.
  inline limit(self, first: Self, second: Self) -> Self uses nothing {
    @larger(first.smaller(second)).smaller(first.larger(second))
  }

  // 1, -1 or a positive 0, and NaN for a NaN. A number has the sign of its first word.
  // A double's own `sign` would keep a negative zero, so call this one as `Real.sign(x)`.
  inline sign(self) -> Self uses nothing {
    if is_nan(self) { return self }
    first = @to_float()
    Self.from_float(if first > 0.0 { 1.0 } else if first < 0.0 { -1.0 } else { 0.0 })
  }
}

inline fn is_nan<T: Real>(x: T) -> Bool { x.to_float().is_nan() }

// This alias lets users write `F64.pi` and `F64.precision`. Stet would keep those private if the
// block below said `F64 is Real`, since F64 isn't a `pub` type of this package.
pub type Double = F64

// These are a double's ordinary operations, so they overflow to an infinity.
pub Double is Real {
  precision = 53
  pi = math.pi

  fn from_float(x: F64) -> F64 { x }
  fn from_int(n: Int) -> F64 { F64(n) }

  fn parse(text: Str) -> F64 fails ParseError {
    // The first of two words could be rounded twice, so this only decides what's accepted.
    _ = parsing.parse<2>(text)
    text.to_float() else panic("a double can be written as any wider number can")
  }

  fn to_float(self) -> F64 { self }
  fn neg(self) -> F64 { -self }
  fn abs(self) -> F64 { F64.abs(self) }
  fn add(self, other: F64) -> F64 { self + other }

  fn sub(self, other: F64) -> F64 {
    claim lanes.takes([result], lanes.quick_sum([self], lanes.negatives([other]), :either))

    prove identical(self - other, self + -other)
    self - other
  }

  fn mul(self, other: F64) -> F64 { self * other }
  fn div(self, other: F64) -> F64 { self / other }
  fn sqrt(self) -> F64 { F64.sqrt(self) }
  fn exp(self) -> F64 { F64.exp(self) }
  fn ln(self) -> F64 { F64.ln(self) }
  fn pow(self, exponent: F64) -> F64 { F64.pow(self, exponent) }
  fn sin_cos(self) -> (F64, F64) { (@sin_full_range(), @cos_full_range()) }
  fn sin(self) -> F64 { @sin_full_range() }
  fn cos(self) -> F64 { @cos_full_range() }
  fn atan2(self, x: F64) -> F64 { F64.atan2(self, x) }

  fn wrap_angle(self) -> F64 {
    claim never allocates
    claim result.is_nan() or F64.abs(result) <= math.pi
    claim if F64.abs(self) <= math.pi { identical(result, self) }
    claim if not @is_finite() { result.is_nan() }

    if F64.abs(self) <= math.pi { return self }
    DoubleDouble.from_float(self).wrap_angle().to_float()
  }
}
