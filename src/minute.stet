// A time of day as the wall shows it, on a 24-hour clock.

pub const minutes_per_day = 24 * 60

pub data Minute { since_midnight: Int } where 0 <= since_midnight < minutes_per_day

pub fn whole_day() -> List<Minute> {
  claim every minute: Minute { result.has(minute) } by {
    prove result[minute.since_midnight] == minute
  }

  List.filled_by(minutes_per_day, since_midnight => Minute { since_midnight })
}

pub fn Minute.next(self) -> Minute { @plus(1) }

pub fn Minute.previous(self) -> Minute {
  claim result.next() == self

  @plus(minutes_per_day - 1)
}

pub fn Minute.plus(self, minutes: Size) -> Minute {
  // Other claims use this too, so they wouldn't notice a slip in it.
  claim result.since_midnight == (@since_midnight + minutes) % (24 * 60)

  Minute { since_midnight: (@since_midnight + minutes) % minutes_per_day }
}

// Returns the minutes from this time to another, counting on through midnight.
pub fn Minute.until(self, later: Minute) -> Size {
  claim result < minutes_per_day and @plus(result) == later

  (later.since_midnight - @since_midnight).floor_mod(minutes_per_day)
}

// The time that the wall shows when a minute starts, and the time that its flourish lands on.
pub data Leg { from: Minute, to: Minute }

// Returns the leg from this time to the next.
pub fn Minute.leg(self) -> Leg { Leg { from: self, to: @next() } }

pub fn Minute.digits(self) -> [Int; 4] {
  claim every digit in result { 0 <= digit <= 9 }
  claim result[2] < 6
    and 60 * (10 * result[0] + result[1]) + 10 * result[2] + result[3] == @since_midnight

  (hour, minute) = (@since_midnight / 60, @since_midnight % 60)
  [hour / 10, hour % 10, minute / 10, minute % 10]
}

pub Minute is Shown {
  fn text(self) -> Text {
    [a, b, c, d] = @digits()
    "{a}{b}:{c}{d}"
  }
}

pub Minute is FromText {
  misfit = "must be a time from 00:00 to 23:59"

  fn read(text: Str) -> Minute? {
    (hours, some(minutes)) = text.cut(':') else return none
    hour = try hours.parse_digits(10)
    minute = try minutes.parse_digits(10)
    if hour > 23 or minute > 59 or minutes.size != 2 { return none }
    Minute { since_midnight: Int(hour * 60 + minute) }
  }
}

test "a time reads back" (minute: Minute) { expect Minute.read("{minute}") == minute }

test "midnight follows 23:59" { expect Minute.read("23:59")?.next() == Minute.read("0:00") }

test "other text isn't a time" {
  expect Minute.read(each("24:00", "12:60", "12:5", "1200", "-1:00", ":00")) is none
}
