import system { FakeLog, FakeStdout }

fn report(options: Options) -> Text {
  var stdout = FakeStdout.new()
  with Console = edit stdout, Log = FakeLog.new() { race(options) }
  stdout.out.utf8_lossy()
}

test "a short run ends with every path together, and each gap the size of its own rounding" {
  set_time_limit(120s)
  lines = report(Options { top: "20.1", middle: "30", bottom: "-10", seconds: 1 })
    .lines()
    .map(line => "{line}")
  [time, double, double_double, quad_double] =
    lines[4].words().map(cell => F64.parse(cell)) else panic("a row has four cells")

  expect time == 1.0
  expect 0.0 < double < 1e-14 and 0.0 < double_double < 1e-30 and 0.0 < quad_double < 1e-61
  expect lines[6] == "Double (order 20) is still on the path after 1 s."
}

test "the quad-double column shows that a balanced rod has started to fall" {
  set_time_limit(120s)
  options = Options { top: "0", middle: "0", bottom: "180", seconds: 1 }
  shown = F64.parse(report(options).lines()[4].words().last() else panic("a row has cells"))

  // The true pendulum never moves, so any distance to the side is error.
  var leader = released<QuadDouble>(options)
  leader.advance(1.0)
  expect shown >= leader.tip().0.abs().to_float() / 10.0
}

test "a run parts at the first look that finds it over 10 cm away" {
  leader = released<QuadDouble>(Options { top: "0", middle: "0", bottom: "0" })
  var near = Rival {
    name: "Near",
    pendulum: released<F64>(Options { top: "1", middle: "1", bottom: "1" }),
  }

  var far = Rival {
    name: "Far",
    pendulum: released<F64>(Options { top: "5", middle: "5", bottom: "5" }),
  }

  for time in [0.25, 0.5] {
    near.advance()
    far.advance()
    near.look(leader, time, x => QuadDouble.from_float(x))
    far.look(leader, time, x => QuadDouble.from_float(x))
  }

  expect not near.has_parted()
  expect far.cell() == "parted" and far.verdict(1) == "Far (order 20) parts after 0.25 s."
}

test is_degrees {
  "-360"  => true
  "1e-40" => true
  "360.5" => false
  "1e999" => false
  "up"    => false
}
