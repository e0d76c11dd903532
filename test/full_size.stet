// Runs millions of quad-double operations, and the longest text that's likely, in a built program.

import multidouble { QuadDouble, Real }

const term_count = 1_000_000

// The sum of 1 / (k (k + 1)) is n / (n + 1). Each term takes six operations.
fn telescoping_error() -> F64 {
  one = QuadDouble.from_int(1)
  var total = QuadDouble.from_int(0), k = one
  for _ in 0..term_count {
    next = k.add(one)
    root = k.mul(next).sqrt()
    total = total.add(one.div(root.mul(root)))
    k = next
  }

  total.sub(k.sub(one).div(k)).abs().to_float()
}

fn main() {
  start = Clock.monotonic()
  error = telescoping_error()
  elapsed = Clock.monotonic() - start
  Console.print("{6 * term_count} operations took {elapsed}, with an error of {error}")

  // Each of the sums, which are under 1, may be off by 2^-211. The terms add under 1000 times that.
  if not (error <= F64(term_count + 1000).ldexp(-211)) { panic("the sum is outside its bound") }
  if elapsed > 10s { panic("that's too slow") }

  third = QuadDouble.parse("0." + "3".repeat(10_000_000))
  if "{third}" != "0." + "3".repeat(63) { panic("ten million digits were misread") }
}
