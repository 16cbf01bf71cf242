// The simulated wall. Its hands move only by the pulses that reach them through their gears.
part proofs/wall

import ./dial { Circle, Position }
import ./gear { Direction, Gear }
import ./hardware { Count, Grid, ticks_per_minute }
import ./minute { Minute }
import ./motor { Motor }
import ./stepper { motors_per_word }
import ./tape { Burst }
import ./track { Track }

// A wall as it stands on the minute.
pub data Setup { grid: Grid, circle: Circle, tick_rate: Count, minute: Minute, motors: List<Motor> }
  where motors.size == grid.motors()

pub type Wall { pub readonly start: Setup, pub readonly ticks: Int = 0, gears: List<Gear> }

pub fn Wall.new(start: Setup) -> Wall {
  claim result.start == start and result.ticks == 0 and result.gears.size == start.motors.size
  claim every i, motor in start.motors { result.gears[i] == motor.gear() }

  Wall { start, gears: start.motors.map(motor => motor.gear()) }
}

pub fn Wall.elapsed(self) -> Duration { Duration.from_ms(@ticks * 1000 / @start.tick_rate) }

pub fn Wall.positions(self) -> List<Position> {
  claim result.size == @gears.size
  claim every i, gear in @gears { result[i] == gear.hand.floor_mod(@start.circle) }

  @gears.map(gear => u16(gear.hand.floor_mod(@start.circle)))
}

// Returns where another stream would start, or none unless the wall is on the minute, with every
// gear in contact.
pub fn Wall.setup(self) -> Setup? {
  claim (result is not none)
    == (@ticks % (60 * @start.tick_rate) == 0
      and every gear in @gears { gear.contact() is not none })

  // The next stream is for the same wall, and starts at the time that this one has reached.
  claim if result is some(setup) {
    setup == Setup { ..@start, minute: setup.minute, motors: setup.motors }
      and setup.minute.since_midnight
        == (@start.minute.since_midnight + @ticks / @start.tick_rate / 60) % (24 * 60)
  }

  // The next stream starts from each gear just as it is.
  claim if result is some(setup) {
    setup.motors.size == @gears.size and every i, gear in @gears {
      setup.motors[i].gear() == Gear { ..gear, hand: gear.hand.floor_mod(setup.circle) }
    }
  }

  one_minute = ticks_per_minute(@start.tick_rate)
  if @ticks % one_minute != 0 { return none }

  var motors = List<Motor>()
  for i, position in @positions() {
    motors.push(Motor { position, slack: @gears[i].slack, direction: try @gears[i].contact() })
  }

  Setup { ..@start, minute: @start.minute.plus(@ticks / one_minute), motors }
}

// Whether the gear is where it would be if it had been driven a pulse at a time.
spec fn is_driven(before: Gear, sent: Track, after: Gear) -> Bool {
  progress = track.drive(before.lead, before.slack, sent)
  after.hand == before.hand + progress.steps
    and after.lead == progress.lead
    and after.slack == before.slack
}

// Runs the burst's ticks `from..to`.
pub fn Wall.run(edit self, burst: Burst, from: Size, to: Size) {
  require from <= to <= burst.ticks(), to - from <= u32.max_value()

  claim @ticks == old @ticks + to - from and @gears.size == old @gears.size
  claim every i, gear in @gears { is_driven((old @gears)[i], burst.track(i)[from..to], gear) }

  @ticks += to - from
  :pulses(_, directions, rows) = burst else {
    prove every i, gear in @gears { is_driven(gear, burst.track(i)[from..to], gear) } by {
      track.drive_idle(gear.lead, gear.slack, burst.track(i)[from..to])
    }

    return
  }

  for index in 0..@gears.size.ceil_div(motors_per_word) {
    first = motors_per_word * index
    counts = count_pulses(rows, directions.size, index, from, to)
    for motor in first..min(first + motors_per_word, @gears.size) {
      invariant every i, gear in @gears {
        if i < motor {
          is_driven((old @gears)[i], burst.track(i)[from..to], gear)
        } else {
          gear == (old @gears)[i]
        }
      }

      proof drive_burst(@gears[motor], burst, motor, from, to)
      direction: Direction = if stepper.has_bit(directions, motor) {
        :clockwise
      } else {
        :counterclockwise
      }

      @gears[motor] = @gears[motor].driven(direction, counts[motor - first])
    }
  }
}

spec fn pulses_in(rows: [u8], stride: Int, motor: Int, from: Int, to: Int) -> Int {
  range_list(from, to).count(row => stepper.is_set(rows, stride, row, motor))
}

// Counts the pulses of the motors in word `index` of each of the rows `from..to`.
simd fn count_pulses(
  rows: [u8],
  stride: Size,
  index: Size,
  from: Size,
  to: Size,
) -> [u32; motors_per_word] {
  proved require 0 <= to - from <= u32.max_value()

  claim every k in 0..motors_per_word {
    result[k] == pulses_in(rows, stride, motors_per_word * index + k, from, to)
  }

  var counts = [u32(0); motors_per_word]
  for row in from..to {
    invariant every k in 0..motors_per_word {
      counts[k] == pulses_in(rows, stride, motors_per_word * index + k, from, row)
    }

    word = rows.load_le32(row * stride + 4 * index)
    proof stepper.loaded_bits(rows, stride, row, index)

    // The operator spares the vector loop an overflow test, and the claim shows that it never
    // wraps.
    for k in 0..motors_per_word {
      invariant every j in 0..motors_per_word {
        counts[j] == pulses_in(
          rows,
          stride,
          motors_per_word * index + j,
          from,
          if j < k { row + 1 } else { row },
        )
      }

      counts[k] = counts[k] +% ((word >> k) & 1)
    }
  }

  counts
}
