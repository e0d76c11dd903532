// Lets the exponential and its kin be written once, for both a double-double and a quad-double.
// Their constants have four words, of which a double-double takes the first two.

import ./quad_double { QuadDouble }
import ./quad_words { Words }
import ./real { Real }

pub trait Wide: Real {
  from_four(words: Words) -> Self uses nothing

  // The same, where the words are known to be in normal form, which spares a quad-double its test.
  from_quad(x: QuadDouble) -> Self uses nothing

  four_words(self) -> Words uses nothing
}

// x * 2^power. It's exact unless a word underflows, and NaN if it overflows.
pub fn scaled<T: Wide>(x: T, power: Int) -> T {
  var words = x.four_words()
  for edit word in words { word = word.ldexp(power) }
  T.from_four(words)
}
