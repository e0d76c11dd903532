// The series of the arctangent, which gives an angle, and of its hyperbolic twin, which gives a
// logarithm.

import ./big_words
import ./polynomial { Polynomial }
import ./wide { Wide }

// Up to 2^-9, the late terms are under 2^-111 of the answer, and those after them under 2^-220.
const odd_terms = Polynomial<5, 6>.from(i => big_words.reciprocal<4>(2 * i + 3))

// These take an x that's at most about 2^-9 in size.
pub fn circular<T: Wide>(x: T) -> T { odd_series(x, x.mul(x).neg()) }
pub fn hyperbolic<T: Wide>(x: T) -> T { odd_series(x, x.mul(x)) }

inline fn odd_series<T: Wide>(x: T, square: T) -> T {
  x.add(x.mul(square).mul(odd_terms.at(square)))
}
