// A triple pendulum at any precision: three equal masses, on light rods a meter long.
//
// It moves by Taylor's method, whose order can be as high as the precision calls for. Let a1, a2
// and a3 be the rods' angles from straight down, w1 to w3 their rates, and t1 to t3 their tensions
// per unit of mass. With s and c for the sines and cosines of a1, a2 - a1 and a3 - a2, the forces
// along the rods give the tensions, and those across them give the motion:
//
//         t1 - c2 t2         = w1² + g c1        w1' =  s2 t2 - g s1
//     -c2 t1 +  2 t2 - c3 t3 = w2²               w2' =  s3 t3 - s2 t1
//             -c3 t2 +  2 t3 = w3²               w3' = -s3 t2

import multidouble { Real }

pub type Pendulum<T: Real> {
  pub readonly angles: [T; 3],
  rates: [T; 3],
  gravity: T,
  // A step is this share of the distance at which the series would stop converging.
  stride: F64,
}

// After Jorba and Zou, the least work comes from a stride of 1/e², where each order gains 2.9 bits.
pub const best_stride = 0.135

// A pendulum that's held still at these angles, in degrees. A shorter stride is just as accurate,
// but rounds differently.
pub fn Pendulum.new(degrees: [T; 3], stride: F64 = best_stride) -> Pendulum<T> {
  require 0.0 < stride <= best_stride

  Pendulum {
    angles: map_rods(degrees, angle => angle.mul(T.pi.div(T.from_int(180)))),
    rates: [T.from_int(0); 3],
    gravity: T.from_int(981).div(T.from_int(100)),
    stride,
  }
}

// The order whose error in one step is below a rounding's: 20, 38 or 75.
pub fn order<T: Real>() -> Int { T.precision * 100 / 288 + 2 }

pub fn Pendulum.advance(edit self, seconds: F64) {
  require seconds.is_finite()

  var remaining = seconds
  while remaining > 0.0 {
    series = @expand()
    after = remaining - min(@stride * series.radius(), remaining)
    if not (after < remaining) {
      panic("a pendulum's energy limits how short a step has to be")
    }

    // This subtraction is exact, so the steps add up to just `seconds` at every precision.
    step = T.from_float(remaining - after)
    @angles = map_rods(series.angles, terms => evaluate(terms, step))
    @rates = map_rods(series.rates, terms => evaluate(terms, step))
    remaining = after
  }
}

// Where the last mass is, in meters to the right of the pivot and above it.
pub fn Pendulum.tip(self) -> (T, T) {
  var x = T.from_int(0), y = T.from_int(0)
  for angle in @angles {
    (sine, cosine) = angle.sin_cos()
    (x, y) = (x.add(sine), y.sub(cosine))
  }

  (x, y)
}

// The energy in joules, if each mass is a kilogram. Only error can change it.
pub fn Pendulum.energy(self) -> T {
  zero = T.from_int(0)
  var height = zero, rightward = zero, upward = zero, total = zero
  for rod in 0..3 {
    (sine, cosine) = @angles[rod].sin_cos()
    height = height.sub(cosine)
    rightward = rightward.add(@rates[rod].mul(cosine))
    upward = upward.add(@rates[rod].mul(sine))
    kinetic = rightward.mul(rightward).add(upward.mul(upward)).div(T.from_int(2))
    total = total.add(kinetic).add(@gravity.mul(height))
  }

  total
}

// Each list is a power series in time, starting from now.
type Series<T: Real> { angles: [List<T>; 3], rates: [List<T>; 3] }

// Each pass uses the terms so far in the equations above, which give the next term of the motion.
fn Pendulum.expand(self) -> Series<T> {
  var angles = map_rods(@angles, angle => [angle].list())
  var rates = map_rods(@rates, rate => [rate].list())
  var joints = map_rods(bends(@angles), bend => Joint.new(bend))
  var tensions = [List<T>(), List<T>(), List<T>()]
  for k in 0..order<T>() {
    loads = [
      square_term(rates[0], k).add(@gravity.mul(joints[0].cosine[k])),
      square_term(rates[1], k),
      square_term(rates[2], k),
    ]

    extend_tensions(edit tensions, loads, joints[1].cosine, joints[2].cosine)
    accelerations = [
      product_term(tensions[1], joints[1].sine, k).sub(@gravity.mul(joints[0].sine[k])),
      product_term(tensions[2], joints[2].sine, k)
        .sub(product_term(tensions[0], joints[1].sine, k)),
      product_term(tensions[1], joints[2].sine, k).neg(),
    ]

    bend_rates = bends([rates[0][k], rates[1][k], rates[2][k]])
    for rod in 0..3 {
      joints[rod].extend(bend_rates[rod])
      angles[rod].push(integrated(rates[rod][k], k))
      rates[rod].push(integrated(accelerations[rod], k))
    }
  }

  Series { angles, rates }
}

fn map_rods<A, B: Owned>(rods: [A; 3], f: fn(A) -> B) -> [B; 3] {
  [f(rods[0]), f(rods[1]), f(rods[2])]
}

// Each rod's angle, or its rate, relative to the rod above.
fn bends<T: Real>(rods: [T; 3]) -> [T; 3] { [rods[0], rods[1].sub(rods[0]), rods[2].sub(rods[1])] }

// The series of a bend's sine and cosine, which follow from that of its rate.
type Joint<T: Real> { rate: List<T>, sine: List<T>, cosine: List<T> }

fn Joint.new(bend: T) -> Joint<T> {
  (sine, cosine) = bend.sin_cos()
  Joint { rate: [], sine: [sine], cosine: [cosine] }
}

fn Joint.extend(edit self, rate_term: T) {
  k = @rate.size
  @rate.push(rate_term)
  @sine.push(integrated(product_term(@rate, @cosine, k), k))
  @cosine.push(integrated(product_term(@rate, @sine, k), k).neg())
}

// Solves for the tensions' next terms. What their earlier terms contribute joins the loads.
fn extend_tensions<T: Real>(edit tensions: [List<T>; 3], loads: [T; 3], c2: [T], c3: [T]) {
  k = tensions[0].size
  first = loads[0].add(product_term(tensions[1], c2, k))
  second = loads[1].add(product_term(tensions[0], c2, k)).add(product_term(tensions[2], c3, k))
  third = loads[2].add(product_term(tensions[1], c3, k))

  // The divisor is at least a half.
  half = T.from_float(0.5)
  divisor = T.from_int(2).sub(c2[0].mul(c2[0])).sub(c3[0].mul(c3[0]).mul(half))
  middle = second.add(c2[0].mul(first)).add(c3[0].mul(third).mul(half)).div(divisor)
  tensions[0].push(first.add(c2[0].mul(middle)))
  tensions[1].push(middle)
  tensions[2].push(third.add(c3[0].mul(middle)).mul(half))
}

// Estimates how far the series converge, from their last two terms. One isn't enough, since every
// other term is zero at the moment of release.
fn Series.radius(self) -> F64 {
  var radius = F64.infinity()
  for terms in @rates {
    for k in terms.size - 2..terms.size {
      radius = min(radius, terms[k].to_float().abs().pow(-1.0 / F64(k)))
    }
  }

  radius
}

// Term k of a product. The first series may stop short of k, and then its other terms count as
// zero.
fn product_term<T: Real>(a: [T], b: [T], k: Int) -> T {
  var total = T.from_int(0)
  for i, term in a { total = total.add(term.mul(b[k - i])) }
  total
}

// Term k of a square, whose products come in equal pairs.
fn square_term<T: Real>(a: [T], k: Int) -> T {
  pairs = product_term(a[..(k + 1) / 2], a, k)
  if k % 2 == 0 { pairs.add(pairs).add(a[k / 2].mul(a[k / 2])) } else { pairs.add(pairs) }
}

// Term k + 1 of an integral, given term k of what's integrated.
fn integrated<T: Real>(term: T, k: Int) -> T { term.div(T.from_int(k + 1)) }

fn evaluate<T: Real>(terms: [T], time: T) -> T {
  var total = T.from_int(0)
  for term in reverse terms { total = total.mul(time).add(term) }
  total
}
