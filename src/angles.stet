// Angles from -pi to pi, at any precision.

import ./circle { quarter_turn }
import ./real { Real }
import ./reduction { Step, full_turn }

const half_turn = 2 * quarter_turn

// Whether an angle is from -pi to pi, as its precision holds pi. NaN isn't.
pub fn is_wrapped<T: Real>(angle: T) -> Bool { T.pi.neg() <= angle <= T.pi }

// The angle nearest zero that's `steps + fraction` steps, plus whole turns. The fraction keeps all
// its digits however small it is, so its sign says which side of a half turn the angle is on.
pub fn from_steps<T: Real>(steps: Step, fraction: T) -> T {
  is_past_half = steps > half_turn or (steps == half_turn and fraction.to_float() > 0.0)
  signed_steps = T.from_int(if is_past_half { steps - full_turn } else { steps }).add(fraction)
  within_pi(signed_steps.mul(T.from_float(1.0 / half_turn)).mul(T.pi))
}

// Rounding can take an angle that's next to pi just past it, and then pi itself is nearer the
// truth.
fn within_pi<T: Real>(angle: T) -> T {
  if is_wrapped(angle) or angle.to_float().is_nan() { return angle }
  if angle.to_float() > 0.0 { T.pi } else { T.pi.neg() }
}
