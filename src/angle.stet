// Angles as a designer writes them, in degrees clockwise from twelve o'clock. They're worked out in
// whole numbers, so that no way of writing one can change its step.
import big { Integer }
import ./dial { Circle, Position }
import ./outline { Line }

// A written number keeps this many decimal places.
const decimal_places = 24

// An amount that a number is multiplied by, such as a dial's radius, keeps this many binary places.
// It's converted to an Int, and needs up to 16 bits before its point, so that makes 62 in all.
const binary_places = 46
const max_amount = 65_535.0

const ten = Integer.from_int(10)

// A number, times 10^decimal_places.
pub type Number { decimal_units: Integer }

pub fn Number.one() -> Number { Number { decimal_units: ten.pow(decimal_places) } }

pub fn Number.negated(self) -> Number { Number { decimal_units: @decimal_units.neg() } }

// Reads a number such as 90, -.25 or 1.5e2.
pub fn Number.read(line: Line, word: Str) -> Number {
  // A float would round the digits, so it only checks the word's form and gives its sign. It also
  // deals with wild exponents before the digits are read: 1e999 is refused, and 0e999 is just 0.
  roughly = word.to_float() else fail line.mistake("expected a number, not '{word}'")
  if roughly == 0.0 { return Number { decimal_units: Integer.from_int(0) } }
  magnitude = read_magnitude(word)
  if roughly < 0.0 { magnitude.negated() } else { magnitude }
}

// Reads the digits of a well-formed number exactly, and ignores its sign.
fn read_magnitude(word: Str) -> Number {
  (mantissa, exponent) = word.lower_ascii().cut('e')
  (whole, fraction) = mantissa.trim_chars(ascii_set("+-")).cut('.')
  power = (exponent else "0").to_int() else panic("a float's exponent is a whole number")
  digits = whole + (fraction else "")

  var decimal_units = Integer.from_int(0)
  for at in 0..whole.size + power + decimal_places {
    digit = if at < digits.size { Int(digits[at] - '0') } else { 0 }
    decimal_units = decimal_units.mul_int(10).add_int(digit)
  }

  Number { decimal_units }
}

// Degrees, times `one_degree`. That has room for all the places of a number and of an amount, so
// their product needs no rounding.
pub type Angle { fine_units: Integer }

const one_degree = ten.pow(decimal_places).shl(binary_places)
const half_turn = one_degree.mul_int(180)
const whole_turn = one_degree.mul_int(360)

// An angle has the same limit as a written number, which has to fit a float. Floats end just short
// of 2^1024, or about 1.8e308.
const too_many_degrees = one_degree.mul(Integer.from_int(2).pow(1024))

pub fn Angle.zero() -> Angle { Angle { fine_units: Integer.from_int(0) } }

pub fn Angle.of_degrees(degrees: Number) -> Angle { Angle.of_product(degrees, 1.0) }

// Returns an angle of `degrees` times `amount`. That's exact for halves, and any other amount is
// off by the same tiny part whichever number it's multiplied by.
pub fn Angle.of_product(degrees: Number, amount: F64) -> Angle {
  require amount.abs() <= max_amount

  scaled = (amount * F64(1 << binary_places)).to_int() else panic("62 bits fit an Int")
  Angle { fine_units: degrees.decimal_units.mul_int(scaled) }
}

pub fn Angle.plus(self, other: Angle) -> Angle {
  Angle { fine_units: @fine_units.add(other.fine_units) }
}

pub fn Angle.is_too_large(self) -> Bool {
  @fine_units.magnitude.compare(too_many_degrees.magnitude) >= 0
}

// An angle that's halfway between two steps goes to the clockwise one.
pub fn Angle.nearest_step(self, circle: Circle) -> Position {
  claim result < circle

  // This is `angle * circle / whole_turn` steps, plus half a step, rounded down.
  steps = @fine_units.mul_int(circle).add(half_turn).div_rem_floor(whole_turn)?.quotient
  step = steps?.div_rem_floor(Integer.from_int(circle))?.remainder.to_int()
  u16(step else panic("a turn and a circle aren't 0"))
}
