// The tuned decimal conversion gives just what the plain one does.

import multidouble { QuadDouble, Real }
import random { Rng }
import ./plain/printing as plain_printing
import ./samples { any_exponent, falling_floats, sometimes_short }

fn sample(edit rng: Rng) -> QuadDouble {
  exponent = if rng.chance(0.5) { any_exponent(edit rng) } else { rng.between(-100, 100) }
  floats = falling_floats<4>(edit rng, exponent)
  QuadDouble.from_words(sometimes_short(edit rng, floats))
}

fn compare_printing(long: QuadDouble, count: Int) {
  short = long.to_double_double()
  expect "{long}" == plain_printing.brief(long.words, 63)
  expect "{short}" == plain_printing.brief(short.words, 31)
  expect long.to_exact_text() == plain_printing.exact(long.words)
  expect short.to_exact_text() == plain_printing.exact(short.words)
  expect long.to_scientific(count) == plain_printing.scientific(long.words, count)
  expect short.to_scientific(count) == plain_printing.scientific(short.words, count)
}

test "numbers of any size print the same" (seed: Int) {
  var rng = random.new(seed)
  compare_printing(sample(edit rng), rng.between(1, 80))
  compare_printing(sample(edit rng), rng.between(1, 1500))

  // A fraction's last digit is a 5, so dropping just that one is a tie.
  x = sample(edit rng)
  compare_printing(x, max(x.to_exact_text().size - rng.below(9), 1))
}

test "numbers that round up to a power of ten print the same" {
  x = QuadDouble.parse("0.{"9".repeat(each(15, 16, 17, 32, 64))}e{each(-17..23)}")
  compare_printing(x, 16)
}
