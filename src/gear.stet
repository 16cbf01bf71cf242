// The simulated mechanism between a motor and its hand. It knows nothing of where the hand is meant
// to be, so it shows what a stream of pulses really does.

pub type Direction = clockwise | counterclockwise

// The pulses that a motor takes, after it reverses, before its hand starts to follow.
pub type Slack = u16

pub data Gear {
  hand: Int,    // Steps clockwise from twelve o'clock, counting whole turns.
  lead: Slack,  // How far the motor is clockwise of its hand.
  slack: Slack,
} where lead <= slack

// Returns a gear whose teeth are in contact, ready to push the hand in this direction.
pub fn Gear.engaged(hand: Int, slack: Slack, direction: Direction) -> Gear {
  Gear { hand, slack, lead: if direction is :clockwise { slack } else { 0 } }
}

// Returns the way that the gear is ready to push, or none if the motor is partway across the slack.
pub fn Gear.contact(self) -> Direction? {
  claim if result is some(direction) { self == Gear.engaged(@hand, @slack, direction) }
  claim (result is none) == (0 < @lead < @slack)

  if @lead == @slack { :clockwise } else if @lead == 0 { :counterclockwise } else { none }
}

pub fn Gear.driven(self, direction: Direction, pulses: u32) -> Gear {
  lead = if direction is :clockwise { Int(@lead) + pulses } else { Int(@lead) - pulses }

  // The motor turns freely within the slack, and pushes the hand by the rest.
  free = lead.clamp(0, @slack)
  Gear { hand: @hand + (lead - free), lead: u16(free), slack: @slack }
}

test "a hand stays put until a reversing motor has crossed the slack" {
  var gear = Gear.engaged(10, 2, :clockwise), seen = List<Int>()
  for is_clockwise in [true, false, false, false, false, true, false, false] {
    gear = gear.driven(if is_clockwise { :clockwise } else { :counterclockwise }, 1)
    seen.push(gear.hand)
  }

  expect seen == [11, 11, 11, 10, 9, 9, 9, 8]
}
