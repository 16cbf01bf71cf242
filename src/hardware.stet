// The motors and gears that a design says the wall has.
import ./dial { Circle, Hands }
import ./gear { Slack }
import ./outline { Outline }

// A step stream keeps each of these numbers in 16 bits.
pub const max_count = 65_535
pub type Count = Int where 1 <= it <= max_count

// Dials are numbered in reading order, and dial n has the motors 2n and 2n + 1.
pub data Grid { columns: Count, rows: Count }

pub fn Grid.dials(self) -> Size { @columns * @rows }

pub fn Grid.motors(self) -> Size { 2 * @dials() }

// Where a dial or a motor is, as a designer says it. Columns and rows count from 1 at the top left,
// and a dial's hands are 1 and 2.
pub data DialPlace { column: Int, row: Int }
pub data MotorPlace { column: Int, row: Int, hand: Int }

pub fn Grid.place_of_dial(self, dial: Size) -> DialPlace {
  DialPlace { column: dial % @columns + 1, row: dial / @columns + 1 }
}

pub fn Grid.place_of_motor(self, motor: Size) -> MotorPlace {
  claim @motor_at(result) == motor

  DialPlace { column, row } = @place_of_dial(motor / 2)
  MotorPlace { column, row, hand: motor % 2 + 1 }
}

fn Grid.motor_at(self, place: MotorPlace) -> Int {
  2 * ((place.row - 1) * @columns + place.column - 1) + (place.hand - 1)
}

pub data Hardware {
  circle: Circle,
  tick_rate: Count,  // Ticks in a second.
  top_speed: Count,  // Steps in a second.
  hands: Hands,
  slack: List<Slack>,  // For each motor.
}

pub fn ticks_per_minute(tick_rate: Count) -> Int { 60 * tick_rate }

// Returns the fewest ticks that may separate two pulses of one motor.
pub fn Hardware.pulse_gap(self) -> Count {
  // The gap keeps to the top speed, and no shorter one would.
  claim (result - 1) * @top_speed < @tick_rate <= result * @top_speed

  @tick_rate.ceil_div(@top_speed)
}

// This is read on its own, since the face needs it, and the other settings need the face's grid.
pub fn read_circle(design: Outline) -> Circle { design.whole_number(:steps, 1, max_count) }

pub fn Hardware.read(design: Outline, circle: Circle, grid: Grid) -> Hardware {
  hands = design.only(:hands)
  Hardware {
    circle,
    tick_rate: design.whole_number(:ticks, 1, max_count),
    top_speed: design.whole_number(:speed, 1, max_count),
    hands: Hands.from_name(hands.value())
      else fail hands.heading.mistake("hands are 'interchangeable' or 'distinct'"),
    slack: read_slack(design, grid),
  }
}

fn read_slack(design: Outline, grid: Grid) -> List<Slack> {
  usual = u16(design.whole_number(:slack, 0, max_count))
  var measured = Map<Int, Slack>()
  for section in design.all(:motor) {
    line = section.heading
    [column, row, hand, "slack", steps] =
      line.words else fail line.mistake("expected 'motor COLUMN ROW HAND slack STEPS'")
    motor = grid.motor_at(MotorPlace {
      column: line.whole_number(column, 1, grid.columns),
      row: line.whole_number(row, 1, grid.rows),
      hand: line.whole_number(hand, 1, 2),
    })

    if measured.has(motor) { fail line.mistake("this motor is given twice") }
    measured[motor] = u16(line.whole_number(steps, 0, max_count))
  }

  List.filled_by(grid.motors(), motor => measured.get(motor) else usual)
}
