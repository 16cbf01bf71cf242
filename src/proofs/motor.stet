part of motor

// A turn that has time for its pulses keeps every rule when they're spread over the move.
pub proof fn spread_makes_the_turn(
  before: Motor,
  after: Motor,
  travel: Int,
  pulses: Int,
  ticks: Ticks,
  circle: Circle,
  gap: Int,
) {
  require is_turn(before, after, travel, pulses, circle), gap > 0, 0 <= pulses <= ticks / gap

  spec sent = stepper.spread(pulses, after.direction, ticks)
  claim before.arrives_by(sent, travel) and after.follows(before, sent, circle, gap)

  track.drive_spread(before.gear().lead, before.slack, pulses, after.direction, ticks)
  track.spread_keeps_gap(pulses, after.direction, ticks, gap)
}

pub proof fn follows_idle(motor: Motor, sent: Track, circle: Circle, gap: Int) {
  require motor.position < circle, track.is_idle(sent)

  claim motor.follows(motor, sent, circle, gap)
}

// This is why no error builds up from one move to the next.
pub proof fn follows_joined(
  start: Motor,
  first: Track,
  middle: Motor,
  second: Track,
  end: Motor,
  circle: Circle,
  gap: Int,
) {
  require middle.follows(start, first, circle, gap), end.follows(middle, second, circle, gap)

  claim end.follows(start, first + second, circle, gap)

  track.drive_joined(start.gear().lead, start.slack, first, second)
  track.gap_joined(first, second, gap)
}
