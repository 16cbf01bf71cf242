// What the controller remembers of each motor between moves, and how it allows for slack.
part proofs/motor

import ./dial { Circle, Position, Travel }
import ./gear { Direction, Gear, Slack }
import ./stepper { Ticks }
import ./track { Track }

pub data Motor {
  position: Position,  // Where its hand is.
  slack: Slack,
  direction: Direction,  // The way that it last turned, which is the side that its teeth touch on.
}

// Returns the mechanism as the controller believes it to be.
pub fn Motor.gear(self) -> Gear { Gear.engaged(@position, @slack, @direction) }

// Returns how many pulses, in the motor's new direction, move its hand by `travel`.
pub fn Motor.turn(edit self, travel: Travel, circle: Circle) -> Size {
  proved require @position < circle

  // A flourish is judged by this bound.
  claim result <= travel.abs() + @slack
  claim is_turn(old self, self, travel, result, circle)
  claim self == (old self).turned(travel, circle) and result == (old self).pulses_for(travel)

  if travel == 0 { return 0 }

  direction: Direction = if travel > 0 { :clockwise } else { :counterclockwise }
  take_up = if direction == @direction { 0 } else { Int(@slack) }
  @direction = direction
  @position = u16((@position + travel).floor_mod(circle))
  take_up + travel.abs()
}

pub spec fn Motor.turned(self, travel: Int, circle: Circle) -> Motor {
  opaque
  if travel == 0 { return self }

  direction: Direction = if travel > 0 { :clockwise } else { :counterclockwise }
  Motor { ..self, position: u16(dial.ends_at(@position, travel, circle)), direction }
}

pub spec fn Motor.pulses_for(self, travel: Int) -> Int {
  opaque
  reverses = if @direction is :clockwise { travel < 0 } else { travel > 0 }
  travel.abs() + (if reverses { Int(@slack) } else { 0 })
}

// Whether this many pulses, through the gear, take a motor's hand by exactly `travel`, and leave it
// as `after` says.
pub spec fn is_turn(before: Motor, after: Motor, travel: Int, pulses: Int, circle: Circle) -> Bool {
  progress = track.push(before.gear().lead, before.slack, after.direction, pulses)
  progress.steps == travel
    and after.results_from(before, progress, circle)
    and (travel != 0 or pulses == 0)
}

// Whether the controller's belief matches a mechanism that has made this progress since `start`.
pub spec fn Motor.results_from(
  self,
  start: Motor,
  progress: track.Progress,
  circle: Circle,
) -> Bool {
  @slack == start.slack
    and @position == dial.ends_at(start.position, progress.steps, circle)
    and @gear().lead == progress.lead
}

// Whether a move's pulses take the hand by exactly `travel`, with its last step on the last tick.
pub spec fn Motor.arrives_by(self, sent: Track, travel: Int) -> Bool {
  lead = @gear().lead
  track.drive(lead, @slack, sent).steps == travel
    and if travel == 0 { track.is_idle(sent) } else { track.steps_at_the_end(lead, @slack, sent) }
}

// Whether a motor that began as `start`, and was sent these pulses, is just as the controller
// believes it to be, and has kept to its top speed.
pub spec fn Motor.follows(self, start: Motor, sent: Track, circle: Circle, gap: Int) -> Bool {
  opaque
  @results_from(start, track.drive(start.gear().lead, start.slack, sent), circle)
    and track.keeps_gap(sent, gap)
}

test "slack is taken up only on reversing, even after a rest" {
  var motor = Motor { position: 0, slack: 3, direction: :clockwise }
  expect motor.turn(10, 360) == 10
  expect motor.turn(-20, 360) == 23
  expect motor.turn(0, 360) == 0
  expect motor.turn(-1, 360) == 1
  expect motor.turn(1, 360) == 4
  expect motor.position == 350
}
