// What one motor's pulses mean, tick by tick. Only claims use this, and it shares no code with the
// controller or the simulated gears.
part proofs/track

import ./gear { Direction }
import ./stepper { Ticks, spread }

// What a motor gets on each of a series of ticks: a pulse in some direction, or none.
pub type Track = List<Direction?>

// How far a hand has gone clockwise, counting whole turns, and how far its motor is ahead of it.
pub spec data Progress { steps: Int, lead: Int }

// Drives a gear one pulse at a time. A pulse moves the hand only if the teeth touch on that side.
pub spec fn drive(lead: Int, slack: Int, track: Track) -> Progress {
  if track.size == 0 { return Progress { steps: 0, lead } }

  before = drive(lead, slack, track[..track.size - 1])
  match track[track.size - 1] {
    none => before
    some(:clockwise) if before.lead < slack => Progress { ..before, lead: before.lead + 1 }
    some(:clockwise) => Progress { ..before, steps: before.steps + 1 }
    some(:counterclockwise) if before.lead > 0 => Progress { ..before, lead: before.lead - 1 }
    some(:counterclockwise) => Progress { ..before, steps: before.steps - 1 }
  }
}

pub spec fn pulse_count(track: Track) -> Int { track.count(pulse => pulse is not none) }

pub spec fn is_idle(track: Track) -> Bool {
  every pulse in track { pulse is none }
}

// Whether the hand takes a step on the last tick.
pub spec fn steps_at_the_end(lead: Int, slack: Int, track: Track) -> Bool {
  track.size > 0
    and drive(lead, slack, track[..track.size - 1]).steps != drive(lead, slack, track).steps
}

// Whether pulses are at least `gap` ticks apart, even if there was one just before the track began.
pub spec fn keeps_gap(track: Track, gap: Int) -> Bool {
  every tick, pulse in track {
    if pulse is not none {
      tick + 1 >= gap
        and every earlier in 0..tick { track[earlier] is none or tick - earlier >= gap }
    }
  }
}
