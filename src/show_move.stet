// Turns one move of a flourish into each motor's pulses.
part of show

// Whether the pulses that were sent have taken each motor from its start to where it is.
spec fn all_follow(motors: [Motor], start: [Motor], sent: [Track], hardware: Hardware) -> Bool {
  start.size == motors.size and sent.size == motors.size and every i, motor in motors {
    motor.follows(start[i], sent[i], hardware.circle, hardware.pulse_gap())
  }
}

// Whether these are the hardware's motors, with each dial's hands on its shape.
spec fn are_posed(motors: [Motor], shapes: [Shape], hardware: Hardware) -> Bool {
  motors.size == 2 * shapes.size
    and have_slack(motors, hardware)
    and every index, shape in shapes { is_dial_posed(motors, index, shape, hardware) }
}

spec fn have_slack(motors: [Motor], hardware: Hardware) -> Bool {
  motors.size == hardware.slack.size
    and every i, motor in motors { motor.slack == hardware.slack[i] }
}

spec fn is_dial_posed(motors: [Motor], index: Int, shape: Shape, hardware: Hardware) -> Bool {
  require 0 <= index, 2 * index + 1 < motors.size

  (first, second) = (motors[2 * index], motors[2 * index + 1])
  is_straight = first.position == shape[0] and second.position == shape[1]
  is_crossed = first.position == shape[1] and second.position == shape[0]
  is_straight or (is_crossed and hardware.hands is :interchangeable)
}

// Whether the move has time for both of a dial's hands, from where they really are.
spec fn has_time(design: Design, leg: Leg, move: Move, motors: [Motor], index: Int) -> Bool {
  require move.to.suits(design.face), motors.size == design.face.grid.motors()
  require 0 <= index < design.face.grid.dials()

  hardware = design.hardware
  (first, second) = (motors[2 * index], motors[2 * index + 1])
  if first.position >= hardware.circle or second.position >= hardware.circle { return false }
  aims = move.aims(design.shapes(move.to, leg)[index])
  travel =
    dial.pair([first.position, second.position], aims, hardware.hands, hardware.circle).longest()
  travel == 0 or travel + max(first.slack, second.slack) <= move.ticks / hardware.pulse_gap()
}

spec fn can_run(design: Design, leg: Leg, move: Move, motors: [Motor]) -> Bool {
  move.to.suits(design.face)
    and have_slack(motors, design.hardware)
    and every index in 0..design.face.grid.dials() { has_time(design, leg, move, motors, index) }
}

// How far a motor's hand has to go in the move.
spec fn travel_of(design: Design, leg: Leg, move: Move, motors: [Motor], i: Int) -> Int {
  require can_run(design, leg, move, motors), 0 <= i < motors.size

  index = i / 2
  prove has_time(design, leg, move, motors, index)
  starts = [motors[2 * index].position, motors[2 * index + 1].position]
  aims = move.aims(design.shapes(move.to, leg)[index])
  travel = dial.pair(starts, aims, design.hardware.hands, design.hardware.circle)
  if i % 2 == 0 { travel.first } else { travel.second }
}

// How some moves leave the motors, and how many pulses each gets.
spec data Outcome { motors: List<Motor>, pulses: List<Int> }

// A move that can't run does nothing, but no Show has one.
spec fn outcome_of_move(design: Design, leg: Leg, move: Move, motors: [Motor]) -> Outcome {
  opaque

  claim result.motors.size == motors.size and result.pulses.size == motors.size

  if not can_run(design, leg, move, motors) {
    return Outcome { motors, pulses: motors.map(_ => 0) }
  }

  all = range_list(0, motors.size)
  Outcome {
    motors: all.map(
      i => motors[i].turned(travel_of(design, leg, move, motors, i), design.hardware.circle)
    ),
    pulses: all.map(i => motors[i].pulses_for(travel_of(design, leg, move, motors, i))),
  }
}

// Sends each hand to its place in the move's pose, and returns the pulses that each motor needs.
fn turn_motors(design: Design, leg: Leg, move: Move, edit motors: [Motor]) -> List<Size> {
  proved require can_run(design, leg, move, motors)

  claim are_posed(motors, design.shapes(move.to, leg), design.hardware)
  claim result.size == motors.size
  claim every count in result { count <= move.ticks / design.hardware.pulse_gap() }
  claim every i, count in result {
    motor.is_turn(
      (old motors)[i],
      motors[i],
      travel_of(design, leg, move, old motors, i),
      count,
      design.hardware.circle,
    )
  }

  claim Outcome { motors, pulses: result } == outcome_of_move(design, leg, move, old motors)
  claim never panics

  circle = design.hardware.circle
  shapes = design.shapes(move.to, leg)
  var pulses = List<Size>()
  for index, shape in shapes {
    invariant pulses.size == 2 * index and have_slack(motors, design.hardware)
    invariant every done in 0..index { is_dial_posed(motors, done, shapes[done], design.hardware) }
    invariant every later in 2 * index..motors.size { motors[later] == (old motors)[later] }

    (first, second) = (2 * index, 2 * index + 1)
    prove has_time(design, leg, move, old motors, index)
    starts = [motors[first].position, motors[second].position]
    travel = dial.pair(starts, move.aims(shape), design.hardware.hands, circle)
    pulses.push(motors[first].turn(travel.first, circle))
    pulses.push(motors[second].turn(travel.second, circle))
  }

  pulses
}

// Turns the motors, and sends their pulses spread over the move.
fn run_move<E>(
  design: Design,
  leg: Leg,
  move: Move,
  edit motors: [Motor],
  edit sent: Tape,
  emit: fn(Burst) fails E,
) {
  proved require can_run(design, leg, move, motors), sent.size == motors.size
  proved require move.ticks <= 60 * design.hardware.tick_rate

  claim are_posed(motors, design.shapes(move.to, leg), design.hardware)
  claim if succeeds { tape.has_grown(old sent, sent, move.ticks) }
  claim if succeeds {
    all_follow(motors, old motors, tape.since(old sent, sent), design.hardware)
  }

  claim motors == outcome_of_move(design, leg, move, old motors).motors
  claim if succeeds {
    tape.has_gained(old sent, sent, outcome_of_move(design, leg, move, old motors).pulses)
  }

  // Each hand goes exactly as far as its pairing says, and all that move arrive on the last tick.
  claim if succeeds {
    every i, before in old motors {
      before.arrives_by(tape.since(old sent, sent)[i], travel_of(design, leg, move, old motors, i))
    }
  }

  pulses = turn_motors(design, leg, move, edit motors)

  // `turn_motors` claims that this never happens, but a claim doesn't run. Without this check, the
  // tests of flourishes that only just fit wouldn't notice a motor going too fast, and a build that
  // wasn't proved could send such pulses to a real wall.
  if pulses.any(count => count * design.hardware.pulse_gap() > move.ticks) {
    panic("the rehearsal accepted a move that's too fast")
  }

  send_pulses(pulses, motors, i32(move.ticks), edit sent, emit)
  prove every i, count in pulses {
    track.pulse_count(sent[i]) == track.pulse_count((old sent)[i]) + count
  } by {
    track.count_spread((old sent)[i], count, motors[i].direction, i32(move.ticks))
  }

  prove every i, count in pulses {
    added = tape.since(old sent, sent)[i]
    (old motors)[i].arrives_by(added, travel_of(design, leg, move, old motors, i))
      and motors[i].follows(
        (old motors)[i],
        added,
        design.hardware.circle,
        design.hardware.pulse_gap(),
      )
  } by {
    travel = travel_of(design, leg, move, old motors, i)
    motor.spread_makes_the_turn(
      (old motors)[i],
      motors[i],
      travel,
      count,
      i32(move.ticks),
      design.hardware.circle,
      design.hardware.pulse_gap(),
    )
  }
}

fn send_pulses<E>(
  pulses: [Size],
  motors: [Motor],
  ticks: Ticks,
  edit sent: Tape,
  emit: fn(Burst) fails E,
) {
  proved require pulses.size == motors.size, sent.size == motors.size
  proved require every count in pulses { count <= ticks }

  claim if succeeds {
    tape.has_grown(old sent, sent, ticks) and every i, count in pulses {
      tape.since(old sent, sent)[i] == stepper.spread(count, motors[i].direction, ticks)
    }
  }

  if pulses.all(count => count == 0) {
    tape.send(:rest(ticks), edit sent, emit)
  } else {
    stepper.interleave(pulses, direction_row(motors), ticks, edit sent, emit)
  }
}

fn direction_row(motors: [Motor]) -> List<u8> {
  claim result.size == stepper.row_size(motors.size)
  claim every i, motor in motors { tape.direction_in(result, i) == motor.direction }

  var row = List.filled(stepper.row_size(motors.size), u8(0))
  for index, motor in motors {
    if motor.direction is :clockwise { stepper.set_bit(edit row, index) }
  }

  row
}
