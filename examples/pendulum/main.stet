// Releases the same triple pendulum at each precision, and reports when the paths part.

import cli
import multidouble { Batched, DoubleDouble, QuadDouble, Real }
import parallel
import ./pendulum { Pendulum }

// Swings a triple pendulum at each precision, and reports when the paths part.
data Options {
  top: Degrees = "120",     // the top rod's angle from straight down
  middle: Degrees = "150",  // the middle rod's
  bottom: Degrees = "170",  // the bottom rod's
  seconds: Seconds = 120,   // stop by this time, even if a path hasn't parted
}

Options is cli.Cli

// It stays as text, so that each precision can read all the digits that it has room for.
type Degrees = Text where is_degrees(it), "must be a number of degrees from -360 to 360"
type Seconds = Int where it >= 1

fn is_degrees(text: Str) -> Bool {
  (F64.parse(text) catch _ { return false }).abs() <= 360.0
}

// Two paths have parted once their last masses are this many meters apart.
const parting_gap = 0.1

const looks_per_second = 4
const seconds_per_row = 5
const column_width = 15

// A run that's compared with the quad-double one.
type Rival<T: Batched> { name: Text, pendulum: Pendulum<T>, gap: F64 = 0.0, parted_at: F64? = none }

// Moves on to the next look. A run that has parted isn't followed any further.
fn Rival.advance(edit self) {
  if not @has_parted() { @pendulum.advance(1.0 / looks_per_second) }
}

fn Rival.look(edit self, leader: Pendulum<QuadDouble>, time: F64, widen: fn(T) -> QuadDouble) {
  if @has_parted() { return }

  (x, y) = @pendulum.tip()
  (leader_x, leader_y) = leader.tip()
  @gap = widen(x).sub(leader_x).to_float().hypot(widen(y).sub(leader_y).to_float())
  if @gap > parting_gap { @parted_at = time }
}

fn Rival.has_parted(self) -> Bool { @parted_at is not none }

fn Rival.cell(self) -> Text {
  if @has_parted() { "parted" } else { two_digits(@gap) }
}

fn Rival.verdict(self, seconds: Int) -> Text {
  title = "{@name} (order {pendulum.order<T>()})"
  time = @parted_at else return "{title} is still on the path after {seconds} s."
  "{title} parts after {time} s."
}

fn released<T: Batched>(options: Options) -> Pendulum<T> {
  Pendulum.new([T.parse(options.top), T.parse(options.middle), T.parse(options.bottom)])
}

fn two_digits(x: F64) -> Text { DoubleDouble.from_float(x).to_scientific(2) }

fn print_row(cells: [Text]) {
  Console.print(cells.map(cell => cell.pad_start(column_width)).join(""))
}

fn race(options: Options) {
  var leader = released<QuadDouble>(options)
  var double = Rival { name: "Double", pendulum: released<F64>(options) }
  var double_double = Rival { name: "Double-double", pendulum: released<DoubleDouble>(options) }

  // Nothing here is more precise than the leader, so it's judged by its twin.
  var twin = Rival { name: "Quad-double", pendulum: leader.twin() }
  first_energy = leader.energy()

  Console.print("Released at {options.top}, {options.middle} and {options.bottom} degrees.")
  Console.print("How many meters each run's last mass is from a quad-double run's:\n")
  print_row(["seconds", "double", "double-double", "quad-double"])
  for second in 1..=options.seconds {
    for look in 1..=looks_per_second {
      time = F64(second - 1) + F64(look) / looks_per_second

      // The twin takes the most steps, so it gets a core to itself.
      _ = parallel.both_complete(
        () => twin.advance(),
        () => {
          leader.advance(1.0 / looks_per_second)
          double.advance()
          double_double.advance()
        },
      )

      double.look(leader, time, x => QuadDouble.from_float(x))
      double_double.look(leader, time, x => QuadDouble.from_double_double(x))
      twin.look(leader, time, x => x)
    }

    is_over = twin.has_parted() and double_double.has_parted() and double.has_parted()
    if second % seconds_per_row == 0 or second == options.seconds or is_over {
      print_row(["{second}", double.cell(), double_double.cell(), twin.cell()])
    }

    if is_over { break }
  }

  Console.print("")
  Console.print(double.verdict(options.seconds))
  Console.print(double_double.verdict(options.seconds))
  Console.print(twin.verdict(options.seconds))
  drift = leader.energy().sub(first_energy).abs().to_float()
  Console.print("The quad-double run's energy drifted by {two_digits(drift)} joules.")
}

fn main() -> u8 {
  options = cli.read<Options>("pendulum") catch e { return cli.report(e) }
  race(options)
  0
}
