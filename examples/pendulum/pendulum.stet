// A triple pendulum at any precision: three equal masses, on light rods a meter long.
//
// It moves by Taylor's method, whose order can be as high as the precision calls for. Let a1, a2
// and a3 be the rods' angles from straight down, w1 to w3 their rates, and t1 to t3 their tensions
// per unit of mass. With s and c for the sines and cosines of a1, a2 - a1 and a3 - a2, the forces
// along the rods give the tensions, and those across them give the motion:
//
//         t1 - c2 t2         = w1² + g c1        w1' =  s2 t2 - g s1
//     -c2 t1 +  2 t2 - c3 t3 = w2²               w2' =  s3 t3 - s2 t1
//             -c3 t2 +  2 t3 = w3²               w3' = -s3 t2

import multidouble { Batch, Batched, Real }

pub type Pendulum<T: Batched> {
  pub readonly angles: [T; 3],
  rates: [T; 3],
  gravity: T,
  // A step is this share of the distance at which the series would stop converging.
  stride: F64,
  // In seconds.
  longest_step: F64 = F64.infinity(),
}

// After Jorba and Zou, the least work comes from a stride of 1/e², where each order gains 2.9 bits.
const best_stride = 0.135

// A pendulum that's held still at these angles, in degrees. A shorter stride is just as accurate,
// but rounds differently.
pub fn Pendulum.new(degrees: [T; 3], stride: F64 = best_stride) -> Pendulum<T> {
  require 0.0 < stride <= best_stride

  Pendulum {
    angles: map_rods(degrees, angle => angle.mul(T.pi.div(T.from_int(180)))),
    rates: [T.from_int(0); 3],
    gravity: T.from_int(981).div(T.from_int(100)),
    stride,
  }
}

// A second run that's as accurate as this one. Their gap is an estimate of this one's error.
// It can't show an error that they share, so the twin starts a rounding away, and takes shorter
// steps even when the motion is slow.
pub fn Pendulum.twin(self) -> Pendulum<T> {
  rounding = T.from_float(1.0.ldexp(-T.precision))
  angles = map_rods(@angles, angle => angle.add(angle.mul(rounding)))
  Pendulum { ..self, angles, stride: 0.125, longest_step: 0.125 }
}

// The order whose error in one step is below a rounding's: 20, 38 or 75.
pub fn order<T: Batched>() -> Int { T.precision * 100 / 288 + 2 }

pub fn Pendulum.advance(edit self, seconds: F64) {
  require seconds.is_finite()

  var remaining = seconds
  while remaining > 0.0 {
    series = @expand()
    after = remaining - min(min(@stride * radius(series), @longest_step), remaining)
    if not (after < remaining) {
      panic("a pendulum's energy limits how short a step has to be")
    }

    // This subtraction is exact, so the steps add up to just `seconds` at every precision.
    state = evaluate(series, T.from_float(remaining - after))
    (@angles, @rates) = (first_three(state), second_three(state))
    remaining = after
  }
}

// Where the last mass is, in meters to the right of the pivot and above it.
pub fn Pendulum.tip(self) -> (T, T) {
  var x = T.from_int(0), y = T.from_int(0)
  for angle in @angles {
    (sine, cosine) = angle.sin_cos()
    (x, y) = (x.add(sine), y.sub(cosine))
  }

  (x, y)
}

// The energy in joules, if each mass is a kilogram. Only error can change it.
pub fn Pendulum.energy(self) -> T {
  zero = T.from_int(0)
  var height = zero, rightward = zero, upward = zero, total = zero
  for rod in 0..3 {
    (sine, cosine) = @angles[rod].sin_cos()
    height = height.sub(cosine)
    rightward = rightward.add(@rates[rod].mul(cosine))
    upward = upward.add(@rates[rod].mul(sine))
    kinetic = rightward.mul(rightward).add(upward.mul(upward)).div(T.from_int(2))
    total = total.add(kinetic).add(@gravity.mul(height))
  }

  total
}

// The power series in time of the motion from now. Each term has the angles and then the rates.
//
// Each pass uses the terms so far in the equations above, which give the next term. Nearly all the
// work is in 17 products of series, which Tensions and Joints fit into two batches.
fn Pendulum.expand(self) -> List<Batch<T>> {
  var motion = new_series<Batch<T>>(order<T>())
  var joints = Joints.new(bends(@angles))
  var tensions = Tensions.new(joints.cosines())
  motion.push(six(@angles, @rates))
  for k in 0..order<T>() {
    (rates, cosines, sines) = (second_three(motion[k]), joints.cosines(), joints.sines())
    tensions.add_bends(cosines, sines)

    // Term k + 1 of an integral is term k of what's integrated, divided by this.
    divisor = Batch.filled(T.from_int(k + 1))
    squares = joints.extend(rates, divisor)
    pulls = tensions.extend([squares[0].add(@gravity.mul(cosines[0])), squares[1], squares[2]])
    accelerations = [pulls[0].sub(@gravity.mul(sines[0])), pulls[1], pulls[2]]
    motion.push(six(rates, accelerations).div(divisor))
  }

  motion
}

fn map_rods<A, B: Owned>(rods: [A; 3], f: fn(A) -> B) -> [B; 3] {
  [f(rods[0]), f(rods[1]), f(rods[2])]
}

// Each rod's angle, or its rate, relative to the rod above.
fn bends<T: Batched>(rods: [T; 3]) -> [T; 3] {
  [rods[0], rods[1].sub(rods[0]), rods[2].sub(rods[1])]
}

// The series of the bends' cosines and sines, which follow from those of their rates. That takes
// six lanes, and the other two square the rods' rates.
type Joints<T: Batched> {
  // Each term has the bends' rates and their negatives, and then w1 and w2.
  bend_rates: List<Batch<T>>,
  // Each term has the cosines and the sines, and then w1 and w2.
  turns: List<Batch<T>>,
  rates: List<[T; 3]>,
}

const top_lane = 6
const shared_lane = 7

fn Joints.new(angles: [T; 3]) -> Joints<T> {
  both = map_rods(angles, angle => angle.sin_cos())
  var turns = new_series<Batch<T>>(order<T>())
  turns.push(six(map_rods(both, pair => pair.1), map_rods(both, pair => pair.0)))
  Joints { bend_rates: new_series(order<T>()), turns, rates: new_series(order<T>()) }
}

fn Joints.cosines(self) -> [T; 3] { first_three(@turns[@turns.size - 1]) }

fn Joints.sines(self) -> [T; 3] { second_three(@turns[@turns.size - 1]) }

// Takes the next term of the rods' rates, and returns that of their squares.
fn Joints.extend(edit self, rates: [T; 3], divisor: Batch<T>) -> [T; 3] {
  k = @rates.size
  [r1, r2, r3] = bends(rates)
  @rates.push(rates)
  @bend_rates.push(Batch.of([r1, r2, r3, r1.neg(), r2.neg(), r3.neg(), rates[0], T.from_int(0)]))
  @turns[k].set(top_lane, rates[0])
  @turns[k].set(shared_lane, rates[1])

  // A square's products come in equal pairs, so it's done when the other lanes are halfway. The
  // second half of w2's lane then goes to w3.
  half = (k + 1) / 2
  if half > 0 { @bend_rates[half - 1].set(shared_lane, @rates[half - 1][1]) }
  for i in 0..half {
    @bend_rates[half + i].set(shared_lane, @rates[i][2])
    @turns[k - half - i].set(shared_lane, @rates[k - i][2])
  }

  var totals = Batch<T>.of([]).add_convolution(@bend_rates[..half], @turns)
  (top, middle) = (totals.get(top_lane), totals.get(shared_lane))
  totals.set(shared_lane, T.from_int(0))
  totals = totals.add_convolution(@bend_rates[half..], @turns[..=k - half])

  integrals = totals.div(divisor)
  @turns.push(six(second_three(integrals), first_three(integrals)))

  pairs = Batch.of([top, middle, totals.get(shared_lane)])
  if k % 2 == 1 { return first_three(pairs.add(pairs)) }
  unpaired = Batch.of(@rates[k / 2])
  first_three(pairs.add(pairs).add(unpaired.mul(unpaired)))
}

// The series of the tensions, and of what the equations multiply them by.
type Tensions<T: Batched> {
  // Each term has t2, t1, t3, t2, and then those again.
  terms: List<Batch<T>>,
  // Each term has c2, c2, c3, c3, s2, s2, s3, s3.
  factors: List<Batch<T>>,
  c2: T,
  c3: T,
  // This is at least a half.
  divisor: T,
}

fn Tensions.new(cosines: [T; 3]) -> Tensions<T> {
  [_, c2, c3] = cosines
  divisor = T.from_int(2).sub(c2.mul(c2)).sub(c3.mul(c3).mul(T.from_float(0.5)))
  Tensions { terms: new_series(order<T>()), factors: new_series(order<T>()), c2, c3, divisor }
}

fn Tensions.add_bends(edit self, cosines: [T; 3], sines: [T; 3]) {
  [_, c2, c3] = cosines
  [_, s2, s3] = sines
  @factors.push(Batch.of([c2, c2, c3, c3, s2, s2, s3, s3]))
}

// Solves for the tensions' next terms, and returns what they add to each rod's acceleration.
fn Tensions.extend(edit self, loads: [T; 3]) -> [T; 3] {
  // What their earlier terms contribute joins the loads.
  earlier = Batch<T>.of([]).add_convolution(@terms, @factors)
  first = loads[0].add(earlier.get(0))
  second = loads[1].add(earlier.get(1)).add(earlier.get(2))
  third = loads[2].add(earlier.get(3))

  half = T.from_float(0.5)
  t2 = second.add(@c2.mul(first)).add(@c3.mul(third).mul(half)).div(@divisor)
  t1 = first.add(@c2.mul(t2))
  t3 = third.add(@c3.mul(t2)).mul(half)
  @terms.push(Batch.of([t2, t1, t3, t2, t2, t1, t3, t2]))

  totals = earlier.add_convolution(@terms.last_items(1), @factors[..1])
  [totals.get(4), totals.get(6).sub(totals.get(5)), totals.get(7).neg()]
}

// Estimates how far the series converge, from their last four terms. Fewer aren't enough: every
// other term is zero at the moment of release, and three in four are if the rods are level.
fn radius<T: Batched>(motion: [Batch<T>]) -> F64 {
  var least = F64.infinity()
  for k in motion.size - 4..motion.size {
    for rate in second_three(motion[k]) {
      least = min(least, rate.to_float().abs().pow(-1.0 / F64(k)))
    }
  }

  least
}

fn evaluate<T: Batched>(terms: [Batch<T>], time: T) -> Batch<T> {
  times = Batch.filled(time)
  var total = Batch<T>.of([])
  for term in reverse terms { total = total.mul(times).add(term) }
  total
}

fn new_series<Term: Plain>(degree: Int) -> List<Term> {
  var terms = List<Term>()
  terms.reserve_exact(degree + 1)
  terms
}

fn six<T: Batched>(first: [T; 3], second: [T; 3]) -> Batch<T> {
  Batch.of([first[0], first[1], first[2], second[0], second[1], second[2]])
}

fn first_three<T: Batched>(batch: Batch<T>) -> [T; 3] { [batch.get(0), batch.get(1), batch.get(2)] }

fn second_three<T: Batched>(batch: Batch<T>) -> [T; 3] {
  [batch.get(3), batch.get(4), batch.get(5)]
}
