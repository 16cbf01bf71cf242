part of show

// The rehearsal starts each hand on its own angle, but its verdict also holds if they've traded.
proof fn rehearsal_covers(design: Design, leg: Leg, from: Pose, move: Move, motors: [Motor]) {
  require from.suits(design.face), move.to.suits(design.face)
  require rehearsal.has_steps_for(design, leg, from, move)
  require are_posed(motors, design.shapes(from, leg), design.hardware)

  claim every index in 0..design.face.grid.dials() {
    has_time(design, leg, move, motors, index)
  } by {
    start = design.shapes(from, leg)[index]
    aims = move.aims(design.shapes(move.to, leg)[index])

    // Trading places leaves the longer journey as it was.
    dial.longest_ignores_order(start[0], start[1], aims, design.hardware.circle)
  }
}

proof fn posed_on_circle(motors: [Motor], shapes: [Shape], hardware: Hardware) {
  require are_posed(motors, shapes, hardware), face.are_on_circle(shapes, hardware.circle)

  claim every i, each in motors { each.position < hardware.circle } by {
    prove is_dial_posed(motors, i / 2, shapes[i / 2], hardware)
  }
}

proof fn all_follow_idle(motors: [Motor], sent: [Track], hardware: Hardware) {
  require sent.size == motors.size, every each in sent { track.is_idle(each) }
  require every each in motors { each.position < hardware.circle }

  claim all_follow(motors, motors, sent, hardware)

  (circle, gap) = (hardware.circle, hardware.pulse_gap())
  prove every i, each in motors { each.follows(each, sent[i], circle, gap) } by {
    motor.follows_idle(each, sent[i], circle, gap)
  }
}

proof fn all_follow_joined(
  start: [Motor],
  earlier: [Track],
  middle: [Motor],
  sent: [Track],
  end: [Motor],
  hardware: Hardware,
) {
  require all_follow(middle, start, earlier, hardware), tape.continues(earlier, sent)
  require all_follow(end, middle, tape.since(earlier, sent), hardware)

  claim all_follow(end, start, sent, hardware)

  (circle, gap) = (hardware.circle, hardware.pulse_gap())
  prove every i, each in end { each.follows(start[i], sent[i], circle, gap) } by {
    added = tape.since(earlier, sent)[i]
    motor.follows_joined(start[i], earlier[i], middle[i], added, each, circle, gap)
  }
}
