part of track

pub proof fn drive_joined(lead: Int, slack: Int, first: Track, second: Track) {
  spec halfway = drive(lead, slack, first)
  spec rest = drive(halfway.lead, slack, second)
  claim drive(lead, slack, first + second)
    == Progress { steps: halfway.steps + rest.steps, lead: rest.lead }
}

pub proof fn gap_joined(first: Track, second: Track, gap: Int) {
  require keeps_gap(first, gap), keeps_gap(second, gap)

  claim keeps_gap(first + second, gap)
}

pub proof fn drive_idle(lead: Int, slack: Int, track: Track) {
  require is_idle(track)

  claim drive(lead, slack, track) == Progress { steps: 0, lead }
}

// What a number of pulses in one direction do, however they're spaced.
pub spec fn push(lead: Int, slack: Int, direction: Direction, pulses: Int) -> Progress {
  match direction {
    :clockwise => Progress { steps: max(lead + pulses - slack, 0), lead: min(lead + pulses, slack) }
    :counterclockwise => Progress { steps: min(lead - pulses, 0), lead: max(lead - pulses, 0) }
  }
}

proof fn drive_partway(
  lead: Int,
  slack: Int,
  pulses: Int,
  direction: Direction,
  ticks: Ticks,
  done: Int,
) {
  require 0 <= lead <= slack, 0 <= pulses <= ticks, 0 <= done <= ticks
  decreases done

  claim drive(lead, slack, spread(pulses, direction, ticks)[..done])
    == push(lead, slack, direction, done * pulses / ticks)

  if done > 0 {
    drive_partway(lead, slack, pulses, direction, ticks, done - 1)
    prove done * pulses / ticks
      == (done - 1) * pulses / ticks
        + (if stepper.gets_pulse(done - 1, pulses, ticks) { 1 } else { 0 })
  }
}

// A move sends all its pulses, and the last of them on its last tick.
pub proof fn drive_spread(lead: Int, slack: Int, pulses: Int, direction: Direction, ticks: Ticks) {
  require 0 <= lead <= slack, 0 <= pulses <= ticks

  spec whole = spread(pulses, direction, ticks)
  claim drive(lead, slack, whole) == push(lead, slack, direction, pulses)
  claim drive(lead, slack, whole[..ticks - 1]) == push(lead, slack, direction, max(pulses - 1, 0))

  drive_partway(lead, slack, pulses, direction, ticks, ticks)
  drive_partway(lead, slack, pulses, direction, ticks, ticks - 1)
}

pub proof fn spread_keeps_gap(pulses: Int, direction: Direction, ticks: Ticks, gap: Int) {
  require gap > 0, 0 <= pulses <= ticks / gap

  claim keeps_gap(spread(pulses, direction, ticks), gap)

  prove every tick in 0..Int(ticks) {
    every earlier in 0..tick {
      if stepper.gets_pulse(earlier, pulses, ticks) and stepper.gets_pulse(tick, pulses, ticks) {
        tick - earlier >= gap
      }
    }
  } by {
    // An accumulator takes at least the gap to fill again.
    stepper.pulses_are_apart(earlier, tick, pulses, ticks, gap)
  }
}

proof fn count_partway(pulses: Int, direction: Direction, ticks: Ticks, done: Int) {
  require 0 <= pulses <= ticks, 0 <= done <= ticks
  decreases done

  claim pulse_count(spread(pulses, direction, ticks)[..done]) == done * pulses / ticks

  if done > 0 {
    count_partway(pulses, direction, ticks, done - 1)
    prove done * pulses / ticks
      == (done - 1) * pulses / ticks
        + (if stepper.gets_pulse(done - 1, pulses, ticks) { 1 } else { 0 })
  }
}

// Spreading a motor's pulses over a move neither loses nor adds any.
pub proof fn count_spread(earlier: Track, pulses: Int, direction: Direction, ticks: Ticks) {
  require 0 <= pulses <= ticks

  claim pulse_count(earlier + spread(pulses, direction, ticks)) == pulse_count(earlier) + pulses

  count_partway(pulses, direction, ticks, ticks)
}
