// Times a dynamicist's work at each precision. Each part prints a checksum of its answers, so two
// builds can be compared by their standard output. The times go to standard error.

import multidouble { DoubleDouble, QuadDouble, Real }
import random { Rng }

// This many operands are too many for a processor to learn their branches.
const pool_size = 10_000
const most_terms = 80

// A checksum of every word. Adding zero drops a zero's sign, which means nothing.
fn hash_of<n>(words: [F64; n]) -> u64 {
  var total: u64 = 0
  for word in words { total +%= (word + 0.0).bits() }
  total
}

fn signed(edit rng: Rng, size: F64) -> F64 {
  if rng.chance(0.5) { size } else { -size }
}

// A number of either sign, a little smaller than `x`, that uses every word.
fn filled<T: Real>(edit rng: Rng, x: F64) -> T {
  T.from_float(signed(edit rng, x)).mul(T.from_float(1.0 - rng.float() / 10.0).sqrt())
}

// A number about as large as `size`, or one time in ten a zero, a whole number or a plain double.
fn operand<T: Real>(edit rng: Rng, size: F64) -> T {
  match rng.below(30) {
    0 => T.from_int(0)
    1 => T.from_int(rng.between(-100, 100))
    2 => T.from_float(signed(edit rng, size))
    else => filled<T>(edit rng, size)
  }
}

fn any_size(edit rng: Rng) -> F64 { 10.0.pow(60.0 * rng.float() - 30.0) }

fn operands<T: Real>(edit rng: Rng, size_of: fn(edit Rng) -> F64) -> List<T> {
  List.filled_by(pool_size, _ => {
    size = size_of(edit rng)
    operand<T>(edit rng, size)
  })
}

fn dot_product<T: Real>(a: [T], b: [T]) -> T {
  var total = T.from_int(0)
  for i, x in a { total = total.add(x.mul(b[i])) }
  total
}

// Horner's rule, with the coefficients taken away so that differences are timed too.
fn polynomial<T: Real>(coefficients: [T], x: T) -> T {
  var total = T.from_int(0)
  for coefficient in coefficients { total = total.mul(x).sub(coefficient) }
  total
}

// Calls `chain` with two places in a pool and a number of terms, until it's done 50 million steps.
fn chains<T: Real>(edit rng: Rng, hash: fn(T) -> u64, chain: fn(Int, Int, Int) -> T) -> u64 {
  var checksum: u64 = 0, steps = 0
  while steps < 50_000_000 {
    terms = rng.between(20, most_terms)
    first = rng.below(pool_size - most_terms)
    second = rng.below(pool_size - most_terms)
    checksum +%= hash(chain(first, second, terms))
    steps += 2 * terms
  }

  checksum
}

// Calls `answer` this many times, with each place in a pool in turn.
fn repeat<T: Real>(count: Int, hash: fn(T) -> u64, answer: fn(Int) -> T) -> u64 {
  var checksum: u64 = 0
  for _ in 0..count / pool_size {
    for i in 0..pool_size { checksum +%= hash(answer(i)) }
  }

  checksum
}

fn time(name: Str, work: fn() -> u64) {
  start = Clock.monotonic()
  checksum = work()
  Log.line("{(Clock.monotonic() - start).ms()} ms for {name}")
  Console.print("{checksum.hex(16)} {name}")
}

fn read_back<T: Real>(text: Str) -> T {
  T.parse(text) catch _ { panic("it was just printed") }
}

fn run<T: Real>(title: Str, hash: fn(T) -> u64, exact_text: fn(T) -> Text) {
  var rng = random.new(1)
  a = operands<T>(edit rng, any_size)
  b = operands<T>(edit rng, any_size)
  time("{title} dot products", () => {
    chains(edit rng, hash, (i, j, terms) => dot_product(a[i..i + terms], b[j..j + terms]))
  })

  // The 80th power of a much larger point would overflow.
  points = operands<T>(edit rng, (edit source) => 2.0 * source.float())
  time("{title} polynomials", () => {
    chains(edit rng, hash, (i, j, terms) => polynomial(a[i..i + terms], points[j]))
  })

  // Two paths may share anything from a few bits to all of them.
  close = a.map(x => {
    gap = (1.0 + rng.float()).ldexp(-rng.between(10, T.precision))
    x.add(x.mul(filled<T>(edit rng, gap)))
  })

  time("{title} close differences", () => repeat(10_000_000, hash, i => a[i].sub(close[i])))
  time("{title} quotients", () => repeat(10_000_000, hash, i => a[i].div(b[i])))
  time("{title} roots", () => repeat(10_000_000, hash, i => a[i].abs().sqrt()))

  angles = operands<T>(edit rng, (edit source) => 100.0 * source.float())
  time("{title} sines with cosines", () => repeat(1_000_000, hash, i => {
    (sine, cosine) = angles[i].sin_cos()
    sine.add(cosine)
  }))

  time("{title} sines", () => repeat(1_000_000, hash, i => angles[i].sin()))
  time("{title} cosines", () => repeat(1_000_000, hash, i => angles[i].cos()))

  // Exact text has every digit of the words, and rounded text just 31 or 63.
  time("{title} exact text", () => repeat(200_000, hash, i => read_back<T>(exact_text(a[i]))))
  time("{title} rounded text", () => repeat(200_000, hash, i => read_back<T>("{a[i]}")))
}

fn main() {
  run<DoubleDouble>("double-double", x => hash_of(x.words), x => x.to_exact_text())
  run<QuadDouble>("quad-double", x => hash_of(x.words), x => x.to_exact_text())
}
