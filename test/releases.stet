// Swings the pendulum from hundreds of releases, which takes a built program. They're at round
// angles and next to them, where a symmetry can make terms of a series vanish.

import multidouble { Batched, DoubleDouble, QuadDouble, Real }
import ../examples/pendulum/pendulum { Pendulum }

// However the time is cut into calls, the path is the same, and the energy is kept.
fn check_release<T: Batched>(degrees: [T; 3], seconds: F64) {
  start = Pendulum.new(degrees)
  var whole = copy start, in_parts = copy start
  whole.advance(seconds)
  for _ in 0..16 { in_parts.advance(seconds / 16.0) }

  drift = whole.energy().sub(start.energy())
  for error in [drift, whole.tip().0.sub(in_parts.tip().0), whole.tip().1.sub(in_parts.tip().1)] {
    // The energy is up to 59 joules, so this is some 64 of its last places.
    if not (error.abs().to_float() <= 1.0.ldexp(12 - T.precision)) {
      Console.print("From {degrees}, a run with {T.precision} bits is off by {error.to_float()}.")
      panic("a step lost more than rounding does")
    }
  }
}

fn check_releases<T: Batched>(round_angles: [Int], faint_count: Size) {
  for offset in [0.0, 1e-30, 1e-6] {
    angles = round_angles.map(angle => T.from_int(angle).add(T.from_float(offset)))
    for top in angles {
      for middle in angles {
        for bottom in angles { check_release([top, middle, bottom], 0.25) }
      }
    }
  }

  // In a faint swing, all the terms are small.
  zero = T.from_int(0)
  for i in 0..faint_count {
    check_release([T.from_float(1.0.ldexp(-300 * i / faint_count)), zero, zero], 16.0)
  }
}

pub fn check_each_precision(round_angles: [Int], faint_count: Size) {
  check_releases<F64>(round_angles, faint_count)
  check_releases<DoubleDouble>(round_angles, faint_count)
  check_releases<QuadDouble>(round_angles, faint_count)
}

fn main() { check_each_precision([-90, 0, 90, 180], faint_count: 4) }
