// The controller, which turns a design into pulses, a minute at a time.
import ./design { Design }
import ./dial
import ./flourish { Move }
import ./minute { Minute }
import ./motor { Motor }
import ./rehearsal { Verdict }
import ./stepper
import ./wall { Burst, Setup }

pub data Rejection { flourish: Text, verdict: Verdict }

pub table Mismatch | message: Str {
  hardware         | "the earlier stream is for a wall of another size, or with other gears"
  face             | "the earlier stream doesn't end on this design's digits"
}

// The fields are private, so there's no Show of a design that hasn't passed its rehearsal.
pub type Show { design: Design, pub readonly minute: Minute, motors: List<Motor> }

// Starts with the hands spelling this minute, each having last turned clockwise.
pub fn Show.new(design: Design, minute: Minute) -> Show {
  for flourish in design.flourishes {
    verdict = rehearsal.judge(design, flourish)
    if verdict is not :accepted(_) { fail Rejection { flourish: flourish.name, verdict } }
  }

  Show { design, minute, motors: homed_motors(design, minute) }
}

// Starts where an earlier stream left the wall, with any hands that have traded places, and each
// gear on the side of its slack that it was left on.
pub fn Show.resume(design: Design, setup: Setup) -> Show {
  if setup.grid != design.face.grid
      or setup.circle != design.hardware.circle
      or setup.motors.map(motor => motor.slack) != design.hardware.slack {
    fail Mismatch.hardware
  }

  // The rehearsal only covers flourishes that start from the digits.
  for index, shape in design.face.spell(setup.minute) {
    (first, second) = (setup.motors[2 * index].position, setup.motors[2 * index + 1].position)
    has_traded = design.hardware.hands is :interchangeable and shape == [second, first]
    if shape != [first, second] and not has_traded { fail Mismatch.face }
  }

  Show { ..Show(design, setup.minute), motors: setup.motors }
}

fn homed_motors(design: Design, minute: Minute) -> List<Motor> {
  shapes = design.face.spell(minute)
  List.filled_by(design.face.grid.motors(), i => {
    Motor { position: shapes[i / 2][i % 2], slack: design.hardware.slack[i], direction: :clockwise }
  })
}

pub fn Show.setup(self) -> Setup {
  Setup {
    grid: @design.face.grid,
    circle: @design.hardware.circle,
    tick_rate: @design.hardware.tick_rate,
    minute: @minute,
    motors: @motors,
  }
}

// Runs one minute. The wall rests until its flourish has just enough time left to finish.
pub fn Show.run_minute<E>(edit self, emit: fn(Burst) fails E) {
  flourish = @design.flourishes[@minute.since_midnight % @design.flourishes.size]
  rest = 60 * @design.hardware.tick_rate - flourish.ticks()
  if rest > 0 { emit(:rest(rest)) }
  for move in flourish.moves { run_move(@design, @minute, move, edit @motors, emit) }
  @minute = @minute.next()
}

fn run_move<E>(
  design: Design,
  minute: Minute,
  move: Move,
  edit motors: [Motor],
  emit: fn(Burst) fails E,
) {
  circle = design.hardware.circle
  var pulses = List<Size>()
  for index, shape in design.shapes(move.to, minute) {
    (first, second) = (2 * index, 2 * index + 1)
    starts = [motors[first].position, motors[second].position]
    travel = dial.pair(starts, move.aims(shape), design.hardware.hands, circle)
    pulses.push(motors[first].turn(travel.first, circle))
    pulses.push(motors[second].turn(travel.second, circle))
  }

  if pulses.any(count => count * design.hardware.pulse_gap() > move.ticks) {
    panic("the rehearsal accepted a move that's too fast")
  }

  if pulses.all(count => count == 0) {
    emit(:rest(move.ticks))
    return
  }

  directions = direction_row(motors)
  stepper.interleave(pulses, move.ticks, rows => {
    emit(:pulses(rows.size / directions.size, directions, rows))
  })
}

fn direction_row(motors: [Motor]) -> List<u8> {
  var row = List.filled(stepper.row_size(motors.size), u8(0))
  for index, motor in motors {
    if motor.direction is :clockwise { stepper.set_bit(edit row, index) }
  }

  row
}
