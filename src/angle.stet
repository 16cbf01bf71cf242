// Angles as a designer writes them, in degrees clockwise from twelve o'clock. They're worked out in
// whole numbers, so that no way of writing one can change its step.
import big { Integer }
import ./dial { Circle, Position }
import ./outline { Line }

// A written number keeps this many decimal places, and what it's multiplied by this many binary
// ones.
const places = 24
const binary_places = 46

const ten = Integer.from_int(10)
const one_degree = ten.pow(places).shl(binary_places)
const half_turn = one_degree.mul_int(180)
const whole_turn = one_degree.mul_int(360)

// No number that can be written is as large as this.
const too_many_degrees = one_degree.shl(1024)

// A number, in units of its last decimal place.
pub type Number { units: Integer }

pub fn Number.one() -> Number { Number { units: ten.pow(places) } }

pub fn Number.negated(self) -> Number { Number { units: @units.neg() } }

// Reads a number such as 90, -.25 or 1.5e2.
pub fn Number.read(line: Line, word: Str) -> Number {
  roughly = word.to_float() else fail line.mistake("expected a number, not '{word}'")

  // Any other number that fits a float has an exponent that's safe to work with.
  if roughly == 0.0 { return Number { units: Integer.from_int(0) } }

  (mantissa, exponent) = word.lower_ascii().cut('e')
  (whole, fraction) = mantissa.trim_chars(ascii_set("+-")).cut('.')
  power = (exponent else "0").to_int() else panic("a float's exponent is a whole number")
  digits = whole + (fraction else "")

  var units = Integer.from_int(0)
  for at in 0..whole.size + power + places {
    digit = if at < digits.size { Int(digits[at] - '0') } else { 0 }
    units = units.mul_int(10).add_int(digit)
  }

  Number { units: if roughly < 0.0 { units.neg() } else { units } }
}

pub type Angle { units: Integer }

pub fn Angle.zero() -> Angle { Angle { units: Integer.from_int(0) } }

// Returns this many degrees for each of `amount`. That's exact for halves, and any other amount is
// off by the same tiny part whichever number it's multiplied by.
pub fn Number.degrees(self, amount: F64 = 1.0) -> Angle {
  require amount.abs() <= 65_535.0

  scaled = (amount * F64(1 << binary_places)).to_int() else panic("62 bits fit an Int")
  Angle { units: @units.mul_int(scaled) }
}

pub fn Angle.plus(self, other: Angle) -> Angle { Angle { units: @units.add(other.units) } }

pub fn Angle.is_too_large(self) -> Bool {
  @units.magnitude.compare(too_many_degrees.magnitude) >= 0
}

// An angle that's halfway between two steps goes to the clockwise one.
pub fn Angle.nearest_step(self, circle: Circle) -> Position {
  claim result < circle

  steps = @units.mul_int(circle).add(half_turn).div_rem_floor(whole_turn)?.quotient
  step = steps?.div_rem_floor(Integer.from_int(circle))?.remainder.to_int()
  u16(step else panic("a turn and a circle aren't 0"))
}
