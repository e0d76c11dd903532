// The tuned decimal conversion gives just what the plain one does.

import multidouble { DoubleDouble, ParseError, QuadDouble, Real }
import random { Rng }
import ./numbers { sample }
import ./plain/parsing as plain_parsing
import ./plain/printing as plain_printing
import ./samples { any_exponent, falling_floats }

fn any_sample(edit rng: Rng) -> QuadDouble {
  exponent = if rng.chance(0.5) { any_exponent(edit rng) } else { rng.between(-100, 100) }
  sample(edit rng, exponent)
}

fn compare_printing(long: QuadDouble, count: Int) {
  short = long.to_double_double()
  expect "{long}" == plain_printing.brief(long.words, 63)
  expect "{short}" == plain_printing.brief(short.words, 31)
  expect long.to_exact_text() == plain_printing.exact(long.words)
  expect short.to_exact_text() == plain_printing.exact(short.words)
  expect long.to_scientific(count) == plain_printing.scientific(long.words, count)
  expect short.to_scientific(count) == plain_printing.scientific(short.words, count)
}

test "numbers of any size print the same" (seed: Int) {
  var rng = random.new(seed)
  compare_printing(any_sample(edit rng), rng.between(1, 80))
  compare_printing(any_sample(edit rng), rng.between(1, 1500))

  // A fraction's last digit is a 5, so dropping just that one is a tie.
  x = any_sample(edit rng)
  compare_printing(x, max(x.to_exact_text().size - rng.below(9), 1))
}

test "numbers that round up to a power of ten print the same" {
  x = QuadDouble.parse("0.{"9".repeat(each(15, 16, 17, 32, 64))}e{each(-17..23)}")
  compare_printing(x, 16)
}

type Reading = number(List<F64>) | refused(ParseError)

fn reading(parse: fn() -> List<F64> fails ParseError) -> Reading {
  :number(parse() catch e { return :refused(e) })
}

fn compare_parsing(text: Str) {
  expect reading(() => QuadDouble.parse(text).words.list())
    == reading(() => plain_parsing.parse<4>(text).list())
  expect reading(() => DoubleDouble.parse(text).words.list())
    == reading(() => plain_parsing.parse<2>(text).list())
}

test "what's printed reads the same, even after it's been changed or spoiled" (seed: Int) {
  var rng = random.new(seed)
  x = any_sample(edit rng)
  var text = (if rng.chance(0.5) { x.to_exact_text() } else { "{x}" }).into_bytes()
  for _ in 0..4 {
    compare_parsing(text.utf8_lossy())
    at = rng.below(text.size + 1)
    match rng.below(4) {
      0 => text.insert(at, rng.choice("0059.eE-+ /:".bytes) else panic("there are choices"))
      1 => text.truncate(at)
      2 => text.extend("e{rng.between(-400, 400)}")
      else => text.insert(text.find_or_end('e'), '1')
    }
  }
}

test "ties, and digits that are far below the others, read the same" (seed: Int) {
  var rng = random.new(seed)
  text = plain_printing.exact(falling_floats<6>(edit rng, rng.between(-19, 60)))
  compare_parsing(text)
  compare_parsing("{text}{"0".repeat(rng.below(1200))}1")
}

// Parsing first tries a few limbs, and has to notice when a word's last place is at their bottom.
test "a gap of any width before the last words reads the same" (seed: Int) {
  var rng = random.new(seed)
  for _ in 0..4 {
    compare_parsing("1.{"0".repeat(rng.between(15, 60))}{rng.below(1 << rng.between(1, 60))}1")
  }
}

test "digits at each end of the range of places read the same" {
  compare_parsing(
    "{each("1", "9", "0.011", "10.01")}e{each(307, 308, 309, 310, -324, -1087, -1088, -1089)}"
  )
}
