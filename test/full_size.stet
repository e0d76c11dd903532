// Runs millions of quad-double operations, and the longest text that's likely, in a built program.
// Only a built program runs real vector instructions, so it tries those too.

import multidouble { Batch, Batched, DoubleDouble, QuadDouble, Real }
import random

const term_count = 1_000_000

// The sum of 1 / (k (k + 1)) is n / (n + 1). Each term takes six operations.
fn telescoping_error() -> F64 {
  one = QuadDouble.from_int(1)
  var total = QuadDouble.from_int(0), k = one
  for _ in 0..term_count {
    next = k.add(one)
    root = k.mul(next).sqrt()
    total = total.add(one.div(root.mul(root)))
    k = next
  }

  total.sub(k.sub(one).div(k)).abs().to_float()
}

fn check_vectors<T: Batched>() {
  var rng = random.new(1)
  batches = List.filled_by(
    2000,
    _ => Batch.of(List.filled_by(8, _ => T.from_float(rng.normal()).div(T.from_float(0.03)))),
  )
  totals = Batch<T>.of([]).add_convolution(batches, batches)
  for lane in 0..8 {
    var total = T.from_int(0)
    for i, left in batches {
      right = batches[batches.size - 1 - i]
      (a, b) = (left.get(lane), right.get(lane))
      total = total.add(a.mul(b))
      if left.add(right).mul(left).div(right).sub(left).get(lane) != a.add(b).mul(a).div(b).sub(a) {
        panic("a lane's answer isn't the one that it gets alone")
      }

      // The bounds on the sine, the cosine and their squares come to under 2^11 last places.
      (sine, cosine) = a.sin_cos()
      error = sine.mul(sine).add(cosine.mul(cosine)).sub(T.from_int(1)).abs().to_float()
      if not (error <= 1.0.ldexp(11 - T.precision)) {
        panic("a sine and cosine are off the circle")
      }
    }

    if totals.get(lane) != total {
      panic("a lane's convolution isn't the one that it gets alone")
    }
  }
}

const call_count = 1_000_000

// Times a million calls on ordinary numbers, from 4 to 104. `error` says how far off an answer is.
fn time_calls(
  name: Str,
  operation: fn(QuadDouble) -> QuadDouble,
  error: fn(QuadDouble, QuadDouble) -> QuadDouble,
) {
  stride = QuadDouble.from_int(100).div(QuadDouble.from_int(call_count))
  var x = QuadDouble.from_int(4)
  start = Clock.monotonic()
  for call in 0..call_count {
    answer = operation(x)
    if call % 100 == 0 and not (error(x, answer).abs().to_float() <= 1.0.ldexp(-185)) {
      panic("an answer doesn't lead back to its input")
    }

    x = x.add(stride)
  }

  elapsed = Clock.monotonic() - start
  Console.print("{call_count} calls of {name} took {elapsed}")

  // A script isn't optimized, so this is over three times what a built program would take.
  if elapsed > 20s { panic("that's too slow") }
}

fn time_powers_and_angles() {
  (one, three) = (QuadDouble.from_int(1), QuadDouble.from_int(3))
  third = one.div(three)
  time_calls("exp", x => x.exp(), (x, answer) => answer.ln().sub(x))
  time_calls("ln", x => x.ln(), (x, answer) => answer.exp().sub(x))
  time_calls("pow", x => x.pow(third), (x, answer) => answer.pow(three).sub(x))
  time_calls("atan2", x => one.atan2(x), (x, answer) => answer.cos().div(answer.sin()).sub(x))
  time_calls("wrap_angle", x => x.wrap_angle(), (x, answer) => answer.sin().sub(x.sin()))
}

// Makes a million of each choice, among numbers so near 1 that only a low word tells them apart.
fn check_choices<T: Real>() {
  for n in -call_count / 2..call_count / 2 {
    (x, mirror) = (near_one<T>(n), near_one<T>(-n))
    if x.smaller(mirror) != near_one<T>(-n.abs()) or x.larger(mirror) != near_one<T>(n.abs()) {
      panic("the wrong number was chosen")
    }

    if x.limit(near_one<T>(1000), near_one<T>(-1000)) != near_one<T>(n.clamp(-1000, 1000)) {
      panic("a number was limited wrongly")
    }

    if x.sub(mirror).sign() != T.from_int(n.sign()) { panic("a sign is wrong") }
  }
}

fn near_one<T: Real>(n: Int) -> T { T.from_int(1).add(T.from_float(F64(n).ldexp(-300))) }

fn main() {
  start = Clock.monotonic()
  error = telescoping_error()
  elapsed = Clock.monotonic() - start
  Console.print("{6 * term_count} operations took {elapsed}, with an error of {error}")

  // Each of the sums, which are under 1, may be off by 2^-211. The terms add under 1000 times that.
  if not (error <= F64(term_count + 1000).ldexp(-211)) { panic("the sum is outside its bound") }
  if elapsed > 10s { panic("that's too slow") }

  third = QuadDouble.parse("0." + "3".repeat(10_000_000))
  if "{third}" != "0." + "3".repeat(63) { panic("ten million digits were misread") }

  time_powers_and_angles()
  check_choices<DoubleDouble>()
  check_choices<QuadDouble>()
  check_vectors<F64>()
  check_vectors<DoubleDouble>()
  check_vectors<QuadDouble>()
}
