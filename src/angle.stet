// Angles as a designer writes them, in degrees clockwise from twelve o'clock.
import ./dial { Circle, Position }
import ./outline { Line }

pub fn read_number(line: Line, word: Str) -> F64 {
  if word.to_float() is some(number) and number.is_finite() { return number }
  fail line.mistake("expected a number, not '{word}'")
}

pub fn nearest_step(degrees: F64, circle: Circle) -> Position {
  require degrees.is_finite()

  claim result < circle

  steps = (degrees.floor_mod(360.0) * F64(circle) / 360.0).round()
  u16((steps.to_int() else panic("a finite angle has a step")).floor_mod(circle))
}

test "an angle is rounded to a step within one turn" {
  expect [90.0, -90.0, 450.0, 1.0, 359.9].map(degrees => nearest_step(degrees, 200))
    == [50, 150, 50, 1, 0]
}

test "on any circle, a step is within half a step of its angle" (tenths: i16, circle: Circle) {
  // This counts in 3,600ths of a step, so it's exact.
  error = 3600 * Int(nearest_step(F64(tenths) / 10.0, circle)) - Int(tenths) * circle
  expect (error + 1800).floor_mod(3600 * circle) <= 3600
}
