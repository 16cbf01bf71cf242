// The simulated wall. Its hands move only by the pulses that reach them through their gears.
import ./dial { Circle, Position }
import ./gear { Direction, Gear }
import ./hardware { Count, Grid }
import ./minute { Minute, minutes_per_day }
import ./motor { Motor }
import ./stepper
import ./tape { Burst }

// A wall as it stands on the minute.
pub data Setup { grid: Grid, circle: Circle, tick_rate: Count, minute: Minute, motors: List<Motor> }
  where motors.size == grid.motors()

pub type Wall { pub readonly start: Setup, pub readonly ticks: Int = 0, gears: List<Gear> }

pub fn Wall.new(start: Setup) -> Wall {
  Wall { start, gears: start.motors.map(motor => motor.gear()) }
}

pub fn Wall.elapsed(self) -> Duration { Duration.from_ms(@ticks * 1000 / @start.tick_rate) }

pub fn Wall.positions(self) -> List<Position> {
  @gears.map(gear => u16(gear.hand.floor_mod(@start.circle)))
}

// Returns where another stream would start, or none unless the wall is on the minute, with every
// gear in contact.
pub fn Wall.setup(self) -> Setup? {
  ticks_per_minute = 60 * @start.tick_rate
  if @ticks % ticks_per_minute != 0 { return none }

  var motors = List<Motor>()
  for i, position in @positions() {
    motors.push(Motor { position, slack: @gears[i].slack, direction: try @gears[i].contact() })
  }

  since_midnight = (@start.minute.since_midnight + @ticks / ticks_per_minute) % minutes_per_day
  Setup { ..@start, minute: Minute { since_midnight }, motors }
}

// Runs the burst's ticks `from..to`.
pub fn Wall.run(edit self, burst: Burst, from: Size, to: Size) {
  require from <= to <= burst.ticks()

  @ticks += to - from
  :pulses(_, directions, rows) = burst else return
  for first in 0..@gears.size by 32 {
    counts = count_pulses(rows[first / 8..], directions.size, from, to)
    for motor in first..min(first + 32, @gears.size) {
      direction: Direction = if stepper.has_bit(directions, motor) {
        :clockwise
      } else {
        :counterclockwise
      }

      @gears[motor] = @gears[motor].driven(direction, counts[motor - first])
    }
  }
}

// Counts the pulses of the 32 motors in the first word of each of the rows `from..to`.
simd fn count_pulses(rows: [u8], stride: Size, from: Size, to: Size) -> [u32; 32] {
  var counts = [u32(0); 32]
  for row in from..to {
    word = rows.load_le32(row * stride)

    // A burst has too few rows for a count to wrap.
    for k in 0..32 { counts[k] = counts[k] +% ((word >> k) & 1) }
  }

  counts
}
