// Draws and compares the package's numbers, for the tests that share these.

import multidouble { Real }
import random { Rng }
import ../src/double_double { DoubleDouble }
import ../src/quad_double { QuadDouble }
import ./exact { Exact }
import ./samples { falling_floats, sometimes_sparse }

// Lets a check be written once for the three precisions.
pub trait Worded: Real { all_words(self) -> List<F64> uses nothing }

pub F64 is Worded {
  fn all_words(self) -> List<F64> { [self] }
}

pub DoubleDouble is Worded {
  fn all_words(self) -> List<F64> { @words.list() }
}

pub QuadDouble is Worded {
  fn all_words(self) -> List<F64> { @words.list() }
}

pub fn exact_value<T: Worded>(x: T) -> Exact { Exact.sum_of(x.all_words()) }

// Whether two numbers have the same words, or are both NaN. A zero's sign means nothing.
pub fn is_same(a: [F64], b: [F64]) -> Bool { a == b or (a[0].is_nan() and b[0].is_nan()) }

// An awkward number of about 2^exponent, with something drawn for every word.
pub fn dense_sample(edit rng: Rng, exponent: Int) -> QuadDouble {
  QuadDouble.from_words(falling_floats<4>(edit rng, exponent))
}

// The same, or about one time in three a zero, a small whole number or just the first few words.
pub fn sample(edit rng: Rng, exponent: Int) -> QuadDouble {
  floats = falling_floats<4>(edit rng, exponent)
  QuadDouble.from_words(sometimes_sparse(edit rng, floats))
}
