// Angles from -pi to pi, at any precision.

import ./arctangent
import ./circle { mark_count, quarter_turn }
import ./polynomial { is_first_term_enough }
import ./real { Real }
import ./reduction { full_turn }
import ./wide { Wide, times_two_to }

const half_turn = 2 * quarter_turn

// Whether an angle is from -pi to pi, as its precision holds pi. NaN isn't.
pub fn is_wrapped<T: Real>(angle: T) -> Bool { T.pi.neg() <= angle <= T.pi }

// The angle nearest zero that has the same direction.
pub inline fn wrapped<T: Wide>(angle: T) -> T {
  if angle.to_float().is_nan() or is_wrapped(angle) { return angle }

  // The fraction keeps all its digits however small it is, so its sign says which side of a half
  // turn the angle is on.
  (steps, fraction) = angle.in_steps()
  is_past_half = steps > half_turn or (steps == half_turn and fraction.to_float() > 0.0)
  signed_steps = T.from_int(if is_past_half { steps - full_turn } else { steps }).add(fraction)
  within_pi(signed_steps.mul(T.from_float(1.0 / half_turn)).mul(T.pi))
}

// The angle from the positive x axis to a point. It's found in the first eighth of a turn, and then
// reflected, which cancels one bit at most.
pub fn of_point<T: Wide>(x: T, y: T) -> T {
  (rough_x, rough_y) = (x.to_float(), y.to_float())
  if rough_x.is_nan() or rough_y.is_nan() { return T.from_float(F64.nan()) }
  if rough_y == 0.0 {
    return if rough_x < 0.0 { T.pi } else { T.from_int(0) }
  }

  var angle = if rough_y.abs() <= rough_x.abs() {
    of_gentle_slope(y.abs(), x.abs())
  } else {
    times_two_to(T.pi, -1).sub(of_gentle_slope(x.abs(), y.abs()))
  }

  if rough_x < 0.0 { angle = T.pi.sub(angle) }
  within_pi(if rough_y < 0.0 { angle.neg() } else { angle })
}

const arctangents = circle.arctangent_table()

// With a run of about 2^500 nothing overflows, and a rise only underflows if its slope is far below
// any double.
const run_exponent = 500

// The arctangent of a slope from 0 to about 1. The point is turned back by the angle of the nearest
// mark, which is in a table, and that leaves a slope of at most half a mark.
fn of_gentle_slope<T: Wide>(rise: T, run: T) -> T {
  doublings = run_exponent - run.to_float().frexp().1
  (x, y) = (times_two_to(run, doublings), times_two_to(rise, doublings))
  slope = y.to_float() / x.to_float()

  // Such a small slope is its own arctangent, to well within the bound. The shortcut is only taken
  // if the rise is that small too, so a point such as (2^200, 1) keeps the series' later terms,
  // which show in its angle's words. tests/first_term.tests checks both sides.
  if is_first_term_enough(slope) and is_first_term_enough(rise.to_float()) { return y.div(x) }

  marks = (slope * mark_count).round()
  mark = T.from_float(marks / mark_count)
  rest = y.sub(mark.mul(x)).div(x.add(mark.mul(y)))

  count = marks.to_int() else panic("the slope is from 0 to 1")
  T.from_four(arctangents[count]).add(arctangent.circular(rest))
}

// Rounding can take an angle that's next to pi just past it, and then pi itself is nearer the
// truth.
fn within_pi<T: Real>(angle: T) -> T {
  claim result.to_float().is_nan() or is_wrapped(result)

  if is_wrapped(angle) or angle.to_float().is_nan() { return angle }
  if angle.to_float() > 0.0 { T.pi } else { T.pi.neg() }
}
