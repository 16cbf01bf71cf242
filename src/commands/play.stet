// The `play` command, which plays the wall on a terminal, in real time.
import cli
import io
import system
import tasks
import zone { Zone }
import ../camera { Camera }
import ../design { Design }
import ../frame
import ../minute { Minute }
import ../show { Show }
import ../wall { Wall }
import ./common { Refusal, read_design }

pub data Options {
  from: Minute?,  // start at this time, and not the local time
}

pub Options is cli.Cli { from as "--from HH:MM" }

const frame_rate = 25
const frame_time = 1s / frame_rate
const clear_screen = "\u{1b}[2J"
const go_to_top = "\u{1b}[H"

type TimeSource = local(Zone) | preset(from: Minute, started: MonotonicTime)

// Returns the current minute, and how much of it has passed.
fn TimeSource.now(self) -> (Minute, Duration) {
  ms = match self {
    :local(here) => here.to_local(Clock.now()).time.ms_since_midnight()
    :preset(from, started) =>
      (from.since_midnight * 1m + (Clock.monotonic() - started)).ms() % 24h.ms()
  }

  (Minute { since_midnight: ms / 60_000 }, Duration.from_ms(ms % 60_000))
}

// Runs until the program is interrupted.
pub fn run(file: Path, options: Options) {
  design = read_design(file)

  // The cursor needs a line of its own, or each frame would scroll.
  (columns, lines) = frame.braille_size(design.face.grid)
  fits = Terminal.size(:output) is :ok(width, height) and width >= columns and height > lines
  if not fits {
    fail Refusal {
      message: "this wall needs a terminal of {columns} columns and {lines + 1} lines",
    }
  }

  source: TimeSource = match options.from {
    some(minute) => :preset(minute, Clock.monotonic())
    none => :local(zone.local(system.time_zone()))
  }

  loop { play_until_clock_jumps(design, source) }
}

// The clock jumps when summer time begins, when it's set, or when the machine has been asleep.
fn play_until_clock_jumps(design: Design, source: TimeSource) {
  (minute, passed) = source.now()
  start = Clock.monotonic() - passed
  var show = Show(design, minute)
  var wall = Wall(show.setup()), camera = Camera.filming(frame_rate)
  io.write_stdout(clear_screen)
  loop {
    show.run_minute(
      burst => camera.watch(edit wall, burst, (seen, elapsed) => draw(seen, start, elapsed))
    )

    // A small jump leaves the clock in the same minute as the wall, but not as far into it.
    (clock_minute, clock_passed) = source.now()
    jump = clock_passed - (Clock.monotonic() - (start + wall.elapsed()))
    if clock_minute != show.minute or not (-frame_time <= jump <= frame_time) { return }
  }
}

// Frames that are late are dropped, which is how the wall catches up with a minute that has begun.
fn draw(wall: Wall, start: MonotonicTime, elapsed: Duration) {
  wait = start + elapsed - Clock.monotonic()
  if wait < -frame_time { return }
  if tasks.sleep(max(wait, 0s)) is not :woke { fail NoAnswer {} }
  io.write_stdout(go_to_top + frame.braille(wall, elapsed))
}
