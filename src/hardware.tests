const settings = "steps 720\nticks 1000\nspeed 300\nslack 4\nhands distinct\n"

fn two_by_two(text: Str) -> Hardware {
  design = Outline.read(text)
  Hardware.read(design, read_circle(design), Grid { columns: 2, rows: 2 })
}

fn mistake_in(text: Str) -> Text {
  _ = two_by_two(text) catch mistake { return "{mistake}" }
  "none"
}

test "a motor can have its own slack" {
  expect two_by_two(settings + "motor 1 2 2 slack 9") == Hardware {
    circle: 720,
    tick_rate: 1000,
    top_speed: 300,
    hands: :distinct,
    slack: [4, 4, 4, 4, 4, 9, 4, 4],
  }
}

test "motors are numbered by row, then column, then hand" {
  grid = Grid { columns: 3, rows: 2 }
  (motor, column, row, hand) = each((0, 1, 1, 1), (1, 1, 1, 2), (4, 3, 1, 1), (9, 2, 2, 2))
  expect grid.place_of_motor(motor) == MotorPlace { column, row, hand }
  expect grid.motor_at(MotorPlace { column, row, hand }) == motor
}

test "the gap between pulses is rounded up" { expect two_by_two(settings).pulse_gap() == 4 }

test "a mistake in the settings says what and where" {
  expect mistake_in(settings.replace("ticks 1000", "")) == "there's no 'ticks' line"
  expect mistake_in(settings + "slack 1") == "line 6: 'slack' is given twice"
  expect mistake_in(settings.replace("720", "7 20")) == "line 1: 'steps' takes one value"
  expect mistake_in(settings.replace("720", "0"))
    == "line 1: expected a whole number from 1 to 65535, not '0'"
  expect mistake_in(settings.replace("distinct", "two"))
    == "line 5: hands are 'interchangeable' or 'distinct'"
  expect mistake_in(settings + "motor 3 1 1 slack 9")
    == "line 6: expected a whole number from 1 to 2, not '3'"
  expect mistake_in(settings + "motor 1 1 1 slack 9\nmotor 1 1 1 slack 8")
    == "line 7: this motor is given twice"
}
