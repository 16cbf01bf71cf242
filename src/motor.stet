// What the controller remembers of each motor between moves, and how it allows for slack.
import ./dial { Circle, Position, Travel }
import ./gear { Direction, Gear, Slack }

pub data Motor {
  position: Position,  // Where its hand is.
  slack: Slack,
  direction: Direction,  // The way that it last turned, which is the side that its teeth touch on.
}

// Returns the mechanism as the controller believes it to be.
pub fn Motor.gear(self) -> Gear { Gear.engaged(@position, @slack, @direction) }

// Returns how many pulses, in the motor's new direction, move its hand by `travel`.
pub fn Motor.turn(edit self, travel: Travel, circle: Circle) -> Size {
  // A flourish is judged by this bound.
  claim result <= travel.abs() + @slack
  claim if travel == 0 {
    result == 0 and self == old self
  } else {
    @position == dial.ends_at(old @position, travel, circle)
  }

  claim @slack == old @slack

  if travel == 0 { return 0 }

  direction: Direction = if travel > 0 { :clockwise } else { :counterclockwise }
  take_up = if direction == @direction { 0 } else { Int(@slack) }
  @direction = direction
  @position = u16((@position + travel).floor_mod(circle))
  take_up + travel.abs()
}

// Drives a gear through any series of moves. Its hand goes exactly as far as it was asked to, and
// ends where the controller believes it is. Nothing calls this, as it's only here for its claim.
pub fn slack_never_builds_up(start: Motor, travels: [Travel], circle: Circle) -> Bool {
  require start.position < circle

  claim result

  var motor = start, mechanism = start.gear(), asked = 0
  for travel in travels {
    invariant mechanism == Gear.engaged(start.position + asked, motor.slack, motor.direction)
    invariant mechanism.hand.floor_mod(circle) == motor.position

    pulses = motor.turn(travel, circle)
    mechanism = mechanism.driven(motor.direction, u32(pulses))
    asked += travel
  }

  mechanism.hand == start.position + asked and mechanism.hand.floor_mod(circle) == motor.position
}

test "slack is taken up only on reversing, even after a rest" {
  var motor = Motor { position: 0, slack: 3, direction: :clockwise }
  expect motor.turn(10, 360) == 10
  expect motor.turn(-20, 360) == 23
  expect motor.turn(0, 360) == 0
  expect motor.turn(-1, 360) == 1
  expect motor.turn(1, 360) == 4
  expect motor.position == 350
}
