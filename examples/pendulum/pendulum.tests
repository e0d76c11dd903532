import math
import multidouble { DoubleDouble, QuadDouble }
import ./plain

fn released<T: Batched>(degrees: [F64; 3], stride: F64 = best_stride) -> Pendulum<T> {
  Pendulum.new(map_rods(degrees, angle => T.from_float(angle)), stride)
}

const raised = [120.0, 150.0, 170.0]

fn energy_drift<T: Batched>(seconds: F64, degrees: [F64; 3] = raised) -> F64 {
  var pendulum = released<T>(degrees)
  before = pendulum.energy()
  pendulum.advance(seconds)
  pendulum.energy().sub(before).abs().to_float()
}

test "energy is kept to nearly every digit, so the order is high enough" {
  expect energy_drift<F64>(2.0) < 1e-12
  expect energy_drift<DoubleDouble>(2.0) < 1e-28
  expect energy_drift<QuadDouble>(0.25) < 1e-60
}

test "a pendulum that's held out level keeps its energy too" {
  level = [90.0, 90.0, 90.0]
  expect energy_drift<QuadDouble>(0.25, level) < 1e-60
  expect energy_drift<DoubleDouble>(0.25, level) < 1e-28
  expect energy_drift<F64>(0.25, level) < 1e-12
}

test "the length of the steps doesn't change the path" {
  var coarse = released<DoubleDouble>(raised), fine = released<DoubleDouble>(raised, 0.1)
  coarse.advance(1.0)
  for _ in 0..4 { fine.advance(0.25) }
  expect coarse.tip().0.sub(fine.tip().0).abs().to_float() < 1e-28
}

test "a small swing in the slowest mode has the textbook's period" {
  // For a chain of three, the frequency squared over g is a root of the Laguerre polynomial L3.
  root = 0.4157745567834791
  second = (3.0 - root) / 2.0
  var pendulum = released<F64>([1e-4, 1e-4 * second, 1e-4 * second * 2.0 / (2.0 - root)])
  start = pendulum.angles

  pendulum.advance(math.pi / (9.81 * root).sqrt() / 2.0)
  expect pendulum.angles.all(angle => angle.abs() < 1e-9 * start[0])
  pendulum.advance(math.pi / (9.81 * root).sqrt() / 2.0)
  for rod in 0..3 {
    expect (pendulum.angles[rod] / start[rod]).is_near(-1.0, 1e-9)
  }
}

test "a pendulum that hangs straight down stays there" {
  var pendulum = released<DoubleDouble>([0.0, 0.0, 0.0])
  pendulum.advance(1000.0)
  expect pendulum.tip() == (DoubleDouble.from_int(0), DoubleDouble.from_int(-3))
}

// Nothing can measure a quad-double's error, but a double-double can measure a double's.
test "the gap to a twin doesn't hide a run's error, whether it's balanced, gentle or wild" {
  angles = [0.0, 0.001, 120.0, 179.999999, 180.0]
  degrees = [each(angles), each(angles), each(angles)]
  var run = released<F64>(degrees), truth = released<DoubleDouble>(degrees)
  var twin = run.twin(), error = 0.0, gap = 0.0
  for _ in 0..2 {
    run.advance(0.25)
    twin.advance(0.25)
    truth.advance(0.25)
    for rod, angle in run.angles {
      error = max(error, truth.angles[rod].sub(DoubleDouble.from_float(angle)).abs().to_float())
      gap = max(gap, (twin.angles[rod] - angle).abs())
    }
  }

  expect gap >= error / 10.0
}

test "a twin's steps round differently, even in a swing that's gentle enough for just one" {
  var run = released<DoubleDouble>([0.001, 0.0, 0.0])
  var twin = Pendulum { ..run.twin(), angles: run.angles }
  run.advance(0.25)
  twin.advance(0.25)
  expect twin.angles != run.angles
}

fn follows_plain_path<T: Batched>(degrees: [F64; 3], seconds: F64) -> Bool {
  var tuned = released<T>(degrees)
  var slow = plain.Pendulum.new(map_rods(degrees, angle => T.from_float(angle)), best_stride)
  tuned.advance(seconds)
  slow.advance(seconds)
  tuned.angles == slow.angles and tuned.rates == slow.rates
}

test "the path is the plain version's, to the last bit" {
  degrees = each(raised, [180.0, 180.0, 180.0], [90.0, 90.0, -90.0], [1e-40, 0.0, 0.0])
  expect follows_plain_path<F64>(degrees, 2.0)
  expect follows_plain_path<DoubleDouble>(degrees, 0.5)
  expect follows_plain_path<QuadDouble>(degrees, 0.125)
}

test "any release follows the plain version's path" (top: i8, middle: i8, bottom: i8) {
  expect follows_plain_path<F64>(map_rods([top, middle, bottom], angle => 2.5 * F64(angle)), 0.25)
}
