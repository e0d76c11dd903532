// The pendulum in its plainest form, with no batches. The example has to follow the very same path.

import multidouble { Real }

pub type Pendulum<T: Real> {
  pub readonly angles: [T; 3],
  pub readonly rates: [T; 3],
  gravity: T,
  // A step is this share of the distance at which the series would stop converging.
  stride: F64,
}

pub fn Pendulum.new(degrees: [T; 3], stride: F64) -> Pendulum<T> {
  Pendulum {
    angles: map_rods(degrees, angle => angle.mul(T.pi.div(T.from_int(180)))),
    rates: [T.from_int(0); 3],
    gravity: T.from_int(981).div(T.from_int(100)),
    stride,
  }
}

// The order whose error in one step is below a rounding's: 20, 38 or 75.
fn order<T: Real>() -> Int { T.precision * 100 / 288 + 2 }

pub fn Pendulum.advance(edit self, seconds: F64) {
  require seconds.is_finite()

  var remaining = seconds
  while remaining > 0.0 {
    series = @expand()
    after = remaining - min(@stride * series.radius(), remaining)
    if not (after < remaining) {
      panic("a pendulum's energy limits how short a step has to be")
    }

    // This subtraction is exact, so the steps add up to just `seconds` at every precision.
    step = T.from_float(remaining - after)
    @angles = map_rods(series.angles, terms => evaluate(terms, step))
    @rates = map_rods(series.rates, terms => evaluate(terms, step))
    remaining = after
  }
}

// Each list is a power series in time, starting from now.
type Series<T: Real> { angles: [List<T>; 3], rates: [List<T>; 3] }

// Each pass uses the terms so far in the equations in pendulum.stet, which give the next term of
// the motion.
fn Pendulum.expand(self) -> Series<T> {
  var angles = map_rods(@angles, angle => [angle].list())
  var rates = map_rods(@rates, rate => [rate].list())
  var joints = map_rods(bends(@angles), bend => Joint.new(bend))
  var tensions = [List<T>(), List<T>(), List<T>()]
  for k in 0..order<T>() {
    loads = [
      square_term(rates[0], k).add(@gravity.mul(joints[0].cosine[k])),
      square_term(rates[1], k),
      square_term(rates[2], k),
    ]

    extend_tensions(edit tensions, loads, joints[1].cosine, joints[2].cosine)
    accelerations = [
      product_term(tensions[1], joints[1].sine, k).sub(@gravity.mul(joints[0].sine[k])),
      product_term(tensions[2], joints[2].sine, k)
        .sub(product_term(tensions[0], joints[1].sine, k)),
      product_term(tensions[1], joints[2].sine, k).neg(),
    ]

    bend_rates = bends([rates[0][k], rates[1][k], rates[2][k]])
    for rod in 0..3 {
      joints[rod].extend(bend_rates[rod])
      angles[rod].push(integrated(rates[rod][k], k))
      rates[rod].push(integrated(accelerations[rod], k))
    }
  }

  Series { angles, rates }
}

fn map_rods<A, B: Owned>(rods: [A; 3], f: fn(A) -> B) -> [B; 3] {
  [f(rods[0]), f(rods[1]), f(rods[2])]
}

// Each rod's angle, or its rate, relative to the rod above.
fn bends<T: Real>(rods: [T; 3]) -> [T; 3] { [rods[0], rods[1].sub(rods[0]), rods[2].sub(rods[1])] }

// The series of a bend's sine and cosine, which follow from that of its rate.
type Joint<T: Real> { rate: List<T>, sine: List<T>, cosine: List<T> }

fn Joint.new(bend: T) -> Joint<T> {
  (sine, cosine) = bend.sin_cos()
  Joint { rate: [], sine: [sine], cosine: [cosine] }
}

fn Joint.extend(edit self, rate_term: T) {
  k = @rate.size
  @rate.push(rate_term)
  @sine.push(integrated(product_term(@rate, @cosine, k), k))
  @cosine.push(integrated(product_term(@rate, @sine, k), k).neg())
}

// Solves for the tensions' next terms. What their earlier terms contribute joins the loads.
fn extend_tensions<T: Real>(edit tensions: [List<T>; 3], loads: [T; 3], c2: [T], c3: [T]) {
  k = tensions[0].size
  first = loads[0].add(product_term(tensions[1], c2, k))
  second = loads[1].add(product_term(tensions[0], c2, k)).add(product_term(tensions[2], c3, k))
  third = loads[2].add(product_term(tensions[1], c3, k))

  // The divisor is at least a half.
  half = T.from_float(0.5)
  divisor = T.from_int(2).sub(c2[0].mul(c2[0])).sub(c3[0].mul(c3[0]).mul(half))
  middle = second.add(c2[0].mul(first)).add(c3[0].mul(third).mul(half)).div(divisor)
  tensions[0].push(first.add(c2[0].mul(middle)))
  tensions[1].push(middle)
  tensions[2].push(third.add(c3[0].mul(middle)).mul(half))
}

// Estimates how far the series converge, from their last four terms.
fn Series.radius(self) -> F64 {
  var radius = F64.infinity()
  for terms in @rates {
    for k in terms.size - 4..terms.size {
      radius = min(radius, terms[k].to_float().abs().pow(-1.0 / F64(k)))
    }
  }

  radius
}

// Term k of a product. The first series may stop short of k, and then its other terms count as
// zero.
fn product_term<T: Real>(a: [T], b: [T], k: Int) -> T {
  var total = T.from_int(0)
  for i, term in a { total = total.add(term.mul(b[k - i])) }
  total
}

// Term k of a square, whose products come in equal pairs.
fn square_term<T: Real>(a: [T], k: Int) -> T {
  pairs = product_term(a[..(k + 1) / 2], a, k)
  if k % 2 == 0 { pairs.add(pairs).add(a[k / 2].mul(a[k / 2])) } else { pairs.add(pairs) }
}

// Term k + 1 of an integral, given term k of what's integrated.
fn integrated<T: Real>(term: T, k: Int) -> T { term.div(T.from_int(k + 1)) }

fn evaluate<T: Real>(terms: [T], time: T) -> T {
  var total = T.from_int(0)
  for term in reverse terms { total = total.mul(time).add(term) }
  total
}
