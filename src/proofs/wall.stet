part of wall

// A burst turns each motor one way, so only the number of its pulses matters.
proof fn drive_burst(gear: Gear, burst: Burst, motor: Int, from: Int, to: Int) {
  require 0 <= from <= to <= burst.ticks()
  decreases to

  claim if burst is :pulses(_, directions, rows) {
    direction = tape.direction_in(directions, motor)
    track.drive(gear.lead, gear.slack, burst.track(motor)[from..to]) == track.push(
      gear.lead,
      gear.slack,
      direction,
      pulses_in(rows, directions.size, motor, from, to),
    )
  }

  if from < to { drive_burst(gear, burst, motor, from, to - 1) }
}
