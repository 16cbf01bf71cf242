// The controller, which turns a design into pulses, a minute at a time.
import ./design { Design }
import ./dial
import ./face { Shape }
import ./flourish { Move, Pose }
import ./hardware { Hardware }
import ./minute { Minute }
import ./motor { Motor }
import ./rehearsal { Verdict }
import ./stepper
import ./tape { Burst, Tape }
import ./track { Track }
import ./wall { Setup }

pub data Rejection { flourish: Text, verdict: Verdict }

pub table Mismatch | message: Str {
  hardware         | "the earlier stream is for a wall of another size, or with other gears"
  face             | "the earlier stream doesn't end on this design's digits"
}

// The fields are private, so there's no Show of a design that hasn't passed its rehearsal.
pub type Show { design: Design, pub readonly minute: Minute, motors: List<Motor> }
  claim every flourish in @design.flourishes { rehearsal.always_fits(@design, flourish) }
  // On the minute, every hand is on the exact step that spells the time.
  claim are_posed(@motors, @design.face.spell(@minute), @design.hardware)

// Whether these are the hardware's motors, with each dial's hands on its shape.
spec fn are_posed(motors: [Motor], shapes: [Shape], hardware: Hardware) -> Bool {
  motors.size == 2 * shapes.size
    and have_slack(motors, hardware)
    and every index, shape in shapes { is_dial_posed(motors, index, shape, hardware) }
}

spec fn have_slack(motors: [Motor], hardware: Hardware) -> Bool {
  motors.size == hardware.slack.size
    and every i, motor in motors { motor.slack == hardware.slack[i] }
}

spec fn is_dial_posed(motors: [Motor], index: Int, shape: Shape, hardware: Hardware) -> Bool {
  require 0 <= index, 2 * index + 1 < motors.size

  (first, second) = (motors[2 * index], motors[2 * index + 1])
  is_straight = first.position == shape[0] and second.position == shape[1]
  is_crossed = first.position == shape[1] and second.position == shape[0]
  is_straight or (is_crossed and hardware.hands is :interchangeable)
}

// Starts with the hands spelling this minute, each having last turned clockwise.
pub fn Show.new(design: Design, minute: Minute) -> Show {
  claim succeeds == every flourish in design.flourishes { rehearsal.always_fits(design, flourish) }
  claim if succeeds { result.design == design and result.minute == minute }

  for flourish in design.flourishes {
    verdict = rehearsal.judge(design, flourish)
    if verdict is not :accepted(_) { fail Rejection { flourish: flourish.name, verdict } }
  }

  Show { design, minute, motors: homed_motors(design, minute) }
}

// Starts where an earlier stream left the wall, with any hands that have traded places, and each
// gear on the side of its slack that it was left on.
pub fn Show.resume(design: Design, setup: Setup) -> Show {
  if setup.grid != design.face.grid
      or setup.circle != design.hardware.circle
      or setup.motors.map(motor => motor.slack) != design.hardware.slack {
    fail Mismatch.hardware
  }

  // The rehearsal only covers flourishes that start from the digits.
  for index, shape in design.face.spell(setup.minute) {
    invariant every done in 0..index {
      is_dial_posed(setup.motors, done, design.face.spell(setup.minute)[done], design.hardware)
    }

    (first, second) = (setup.motors[2 * index].position, setup.motors[2 * index + 1].position)
    has_traded = design.hardware.hands is :interchangeable and shape == [second, first]
    if shape != [first, second] and not has_traded { fail Mismatch.face }
  }

  Show { ..Show(design, setup.minute), motors: setup.motors }
}

fn homed_motors(design: Design, minute: Minute) -> List<Motor> {
  claim are_posed(result, design.face.spell(minute), design.hardware)

  shapes = design.face.spell(minute)
  List.filled_by(design.face.grid.motors(), i => {
    Motor { position: shapes[i / 2][i % 2], slack: design.hardware.slack[i], direction: :clockwise }
  })
}

pub fn Show.setup(self) -> Setup {
  Setup {
    grid: @design.face.grid,
    circle: @design.hardware.circle,
    tick_rate: @design.hardware.tick_rate,
    minute: @minute,
    motors: @motors,
  }
}

// Runs one minute. The wall rests until its flourish has just enough time left to finish.
pub fn Show.run_minute<E>(edit self, emit: fn(Burst) fails E) {
  claim @design == old @design
  claim if succeeds {
    @minute.since_midnight == (old @minute.since_midnight + 1) % (24 * 60)
  }

  flourish = @design.flourishes[@minute.since_midnight % @design.flourishes.size]
  rest = 60 * @design.hardware.tick_rate - flourish.ticks()
  var sent: Tape = proof_only(@motors.map(_ => Track()))
  if rest > 0 { tape.send(:rest(rest), edit sent, emit) }

  // If `emit` fails, the show stays on its minute, since no flourish was judged from anywhere else.
  var motors = copy @motors
  for done, move in flourish.moves {
    invariant sent.size == motors.size
    invariant are_posed(
      motors,
      @design.shapes(flourish.pose_after(done), @minute),
      @design.hardware,
    )

    proof rehearsal_covers(@design, @minute, flourish.pose_after(done), move, motors)
    run_move(@design, @minute, move, edit motors, edit sent, emit)
  }

  (@motors, @minute) = (motors, @minute.next())
}

// Runs a minute and drops its pulses. Its claim is the one that `run_minute` would have, if that
// didn't also cover each caller's `emit`.
pub fn Show.skip_minute(edit self) {
  claim never panics
  claim terminates

  @run_minute(_ => {})
}

// Whether the move has time for both of a dial's hands, from where they really are.
spec fn has_time(design: Design, minute: Minute, move: Move, motors: [Motor], index: Int) -> Bool {
  require move.to.suits(design.face), motors.size == design.face.grid.motors()
  require 0 <= index < design.face.grid.dials()

  hardware = design.hardware
  (first, second) = (motors[2 * index], motors[2 * index + 1])
  if first.position >= hardware.circle or second.position >= hardware.circle { return false }
  aims = move.aims(design.shapes(move.to, minute)[index])
  travel =
    dial.pair([first.position, second.position], aims, hardware.hands, hardware.circle).longest()
  travel == 0 or travel + max(first.slack, second.slack) <= move.ticks / hardware.pulse_gap()
}

spec fn can_run(design: Design, minute: Minute, move: Move, motors: [Motor]) -> Bool {
  move.to.suits(design.face)
    and have_slack(motors, design.hardware)
    and every index in 0..design.face.grid.dials() { has_time(design, minute, move, motors, index) }
}

// The rehearsal starts each hand on its own angle, but its verdict also holds if they've traded.
proof fn rehearsal_covers(design: Design, minute: Minute, from: Pose, move: Move, motors: [Motor]) {
  require from.suits(design.face), move.to.suits(design.face)
  require rehearsal.is_enough(move.ticks / design.hardware.pulse_gap(), design, from, move)
  require are_posed(motors, design.shapes(from, minute), design.hardware)

  claim every index in 0..design.face.grid.dials() {
    has_time(design, minute, move, motors, index)
  } by {
    start = design.shapes(from, minute)[index]
    aims = move.aims(design.shapes(move.to, minute)[index])
    prove rehearsal.worst_pulses(design, from, move, minute, index)
      <= move.ticks / design.hardware.pulse_gap()
    dial.longest_ignores_order(start[0], start[1], aims, design.hardware.circle)
  }
}

// Sends each hand to its place in the move's pose, and returns the pulses that each motor needs.
fn turn_motors(design: Design, minute: Minute, move: Move, edit motors: [Motor]) -> List<Size> {
  proved require can_run(design, minute, move, motors)

  claim are_posed(motors, design.shapes(move.to, minute), design.hardware)
  claim result.size == motors.size
  claim every count in result { count <= move.ticks / design.hardware.pulse_gap() }
  claim never panics

  circle = design.hardware.circle
  shapes = design.shapes(move.to, minute)
  var pulses = List<Size>()
  for index, shape in shapes {
    invariant pulses.size == 2 * index and have_slack(motors, design.hardware)
    invariant every count in pulses { count <= move.ticks / design.hardware.pulse_gap() }
    invariant every done in 0..index { is_dial_posed(motors, done, shapes[done], design.hardware) }
    invariant every later in 2 * index..motors.size { motors[later] == (old motors)[later] }

    (first, second) = (2 * index, 2 * index + 1)
    prove has_time(design, minute, move, old motors, index)
    starts = [motors[first].position, motors[second].position]
    travel = dial.pair(starts, move.aims(shape), design.hardware.hands, circle)
    pulses.push(motors[first].turn(travel.first, circle))
    pulses.push(motors[second].turn(travel.second, circle))
  }

  pulses
}

fn run_move<E>(
  design: Design,
  minute: Minute,
  move: Move,
  edit motors: [Motor],
  edit sent: Tape,
  emit: fn(Burst) fails E,
) {
  proved require can_run(design, minute, move, motors), sent.size == motors.size

  claim are_posed(motors, design.shapes(move.to, minute), design.hardware)
  claim sent.size == motors.size

  pulses = turn_motors(design, minute, move, edit motors)
  if pulses.any(count => count * design.hardware.pulse_gap() > move.ticks) {
    panic("the rehearsal accepted a move that's too fast")
  }

  if pulses.all(count => count == 0) {
    tape.send(:rest(move.ticks), edit sent, emit)
    return
  }

  stepper.interleave(pulses, direction_row(motors), move.ticks, edit sent, emit)
}

fn direction_row(motors: [Motor]) -> List<u8> {
  var row = List.filled(stepper.row_size(motors.size), u8(0))
  for index, motor in motors {
    if motor.direction is :clockwise { stepper.set_bit(edit row, index) }
  }

  row
}
