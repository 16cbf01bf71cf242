// Takes frames of the wall at regular times, as bursts run on it.
import ./tape { Burst }
import ./wall { Wall }

pub type FrameRate = u32 where it > 0

// Frame n is taken n / rate seconds from the start, and shows every tick that has ended by then.
pub type Camera { rate: FrameRate, next_frame: Int, last_frame: Int? }

pub fn Camera.filming(rate: FrameRate) -> Camera {
  Camera { rate, next_frame: 0, last_frame: none }
}

// Returns a camera that takes just one frame.
pub fn Camera.still(time: Duration) -> Camera {
  require time >= 0s

  Camera { rate: 1_000_000, next_frame: time.micros(), last_frame: time.micros() }
}

pub fn Camera.is_finished(self) -> Bool { @last_frame is some(last) and @next_frame > last }

// Whether the wall has run until this frame's time.
spec fn Camera.is_due(self, frame: Int, wall: Wall) -> Bool {
  frame * wall.start.tick_rate <= wall.ticks * @rate
}

// Passes on each frame with its time from the start.
pub fn Camera.watch<E>(
  edit self,
  edit wall: Wall,
  burst: Burst,
  on_frame: fn(Wall, Duration) fails E,
) {
  // No frame is taken from a time that the bursts haven't reached, and none that they have is left.
  claim if succeeds and @next_frame > old @next_frame { @is_due(@next_frame - 1, wall) }
  claim if succeeds { @is_finished() or not @is_due(@next_frame, wall) }

  start = wall.ticks
  while not @is_finished() {
    // A frame can fall between two ticks, so its time is only rounded once it's known to have come.
    due = i128(@next_frame) * wall.start.tick_rate
    if due > i128(start + burst.ticks()) * @rate { break }
    wall.run(burst, wall.ticks - start, Int(due / @rate) - start)
    on_frame(wall, 1us * Int(i128(@next_frame) * 1_000_000 / @rate))
    @next_frame += 1
  }

  wall.run(burst, wall.ticks - start, burst.ticks())
}
