// The `plan` command, which says what a run of the show costs the motors.
import cli
import io
import ../hardware { ticks_per_minute }
import ../minute { minutes_per_day }
import ../show { Show }
import ./common { read_design }
import ./start { Start }

pub data Options {
  start: start.Options,
  minutes: Length = minutes_per_day,  // how long the plan lasts
}

pub Options is cli.Cli

type Length = Int where it >= 1

pub fn run(design: Path, options: Options) {
  beginning = Start(options.start)
  show = beginning.show(read_design(design))
  io.with_stdout(add => write(show, options.minutes, add))
}

// Writes a line for each of the show's next minutes, and then three that sum them up.
fn write<E>(take show: Show, minutes: Int, add: fn([u8]) fails E) {
  require minutes > 0

  setup = show.setup()
  var pulses = List.filled(setup.motors.size, 0), rest = 0
  for _ in 0..minutes {
    cost = show.count_minute()
    add("{show.minute} {cost.flourish} {cost.pulses.sum()}\n")
    for motor, count in cost.pulses { pulses[motor] += count }
    rest += cost.rest
  }

  motor = busiest(pulses)
  place = setup.grid.place_of_motor(motor)
  add("total {pulses.sum()}\n")
  add("busiest {place.column} {place.row} {place.hand} {pulses[motor]}\n")
  add("resting {100 * rest / (minutes * ticks_per_minute(setup.tick_rate))}%\n")
}

// Motors are numbered by row, then column, then hand, so a tie goes to the lowest number.
fn busiest(pulses: [Int]) -> Size {
  require pulses.size > 0

  claim result < pulses.size and every count in pulses { count <= pulses[result] }
  claim every earlier in 0..result { pulses[earlier] < pulses[result] }

  pulses.find_max_by(count => count) else panic("there's at least one motor")
}
