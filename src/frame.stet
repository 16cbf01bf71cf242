// The ways to write out one frame of the wall.
import time
import ./wall { Wall }

fn time_of_day(wall: Wall) -> Text {
  ms = wall.start.minute.since_midnight * 60_000 + wall.elapsed().ms()
  now = time.TimeOfDay.from_ms_since_midnight(ms % 24h.ms())
  "{now.hour.zero_pad(2)}:{now.minute.zero_pad(2)}:{now.second.zero_pad(2)}.{now.ms.zero_pad(3)}"
}

// Returns a line with the time, and then each hand's step.
pub fn positions(wall: Wall) -> Text {
  var line = time_of_day(wall)
  for position in wall.positions() { line.add(" {position}") }
  line + "\n"
}
