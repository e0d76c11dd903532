// Lets the sine, the exponential and their kin be written once, for both a double-double and a
// quad-double. Their constants have four words, of which a double-double takes the first two.
//
// In names throughout the package, "short" means double-double, "long" means quad-double, and
// "wide" means either.

import ./quad_double { QuadDouble }
import ./quad_words { Words }
import ./real { Real }
import ./reduction { Step }

pub trait Wide: Real {
  from_four(words: Words) -> Self uses nothing

  // Like `from_four`, but a quad-double needn't test these words for normal form.
  from_quad(x: QuadDouble) -> Self uses nothing

  four_words(self) -> Words uses nothing

  // An angle that's over half a step, as whole steps plus a fraction of at most a half, after whole
  // turns are taken away.
  in_steps(self) -> (Step, Self) uses nothing
}

pub inline fn first_two(words: Words) -> [F64; 2] { [words[0], words[1]] }

pub inline fn padded(words: [F64; 2]) -> Words { [words[0], words[1], 0.0, 0.0] }

// x * 2^exponent. It's exact unless a word underflows, and NaN if it overflows.
pub fn times_two_to<T: Wide>(x: T, exponent: Int) -> T {
  var words = x.four_words()
  for edit word in words { word = word.ldexp(exponent) }
  T.from_four(words)
}
