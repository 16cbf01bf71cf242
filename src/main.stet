// The command line. It exits with 1 if it refuses its input, and with 2 if it can't read or write.
import cli
import io
import system
import zone
import ./camera { Camera, FrameRate }
import ./commands/common { Refusal, read_design }
import ./commands/interrupt { Interrupted }
import ./commands/start { Start }
import ./commands/steps
import ./frame
import ./live
import ./minute { Minute, minutes_per_day }
import ./outline { Mistake }
import ./plan
import ./rehearsal
import ./show { JumpRejection, Mismatch, Rejection, Show }
import ./stream

// Plans and simulates a wall of two-handed dials that spells the time.
type Command =
  | check(design: cli.File)  // say whether each flourish always arrives by the minute
  | steps(design: cli.File, steps.Options)  // write the stream of pulses for the motors
  | plan(design: cli.File, Plan)  // list each minute's flourish, and what it costs the motors
  | frames(stream: cli.File?, Frames)  // run a step stream, or standard input, on a simulated wall
  | play(design: cli.File, Play)  // show the wall in the terminal, until Ctrl-C

data Plan {
  start: start.Options,
  minutes: PlanLength = minutes_per_day,  // how long the plan lasts
}

data Frames {
  format: frame.Format = :positions,  // each hand's step, a drawing in text, or a picture
  fps: FrameRate = 10,  // frames in a second
  at: Offset?,  // write only the frame this far into the stream, such as 42.5s
}

data Play {
  from: Minute?,  // start at this time, and not the local time
}

type PlanLength = Int where it >= 1
type Offset = Duration where it >= 0s, "can't be negative"

Command is cli.Cli

Frames is cli.Cli { format as "--format" }
Play is cli.Cli { from as "--from HH:MM" }

fn check(file: Path) -> u8 {
  design = read_design(file)
  var exit_code = u8(0)
  io.with_stdout(
    add => for place, flourish in design.flourishes {
      verdict = rehearsal.judge(design, place)
      add("{flourish.name}: {verdict}\n")
      if verdict.is_rejection() { exit_code = 1 }
    }
  )

  exit_code
}

fn write_plan(file: Path, options: Plan) {
  show = Start(options.start).show(read_design(file))
  io.with_stdout(add => plan.write(show, options.minutes, add))
}

fn write_frames(file: Path?, options: Frames) {
  var camera = if options.at is some(time) {
    Camera.still(time)
  } else {
    Camera.filming(options.fps)
  }

  io.with_stdout(add => {
    _ = stream.replay(io.reader_or_stdin(file), (edit wall, burst) => {
      camera.watch(
        edit wall,
        burst,
        (seen, elapsed) => add(frame.render(seen, elapsed, options.format)),
      )
    })
  })

  if options.at is some(time) and not camera.is_finished() {
    fail Refusal { message: "the stream ends before {time}" }
  }
}

fn run(command: Command) -> u8 {
  match command {
    :check(file) => return check(file.path())
    :steps(file, options) => steps.run(file.path(), options)
    :plan(file, options) => write_plan(file.path(), options)
    :frames(file, options) => write_frames(file?.path(), options)
    :play(file, options) => live.play(read_design(file.path()), options.from)
  }

  0
}

fn report(exit_code: u8, message: Str) -> u8 {
  io.report(exit_code, "clocks: {system.unquoted_line(message)}")
}

fn main() -> u8 {
  command = cli.read<Command>("clocks") catch e { return cli.report(e) }
  run(command) catch failure {
    match failure {
      cli.Error(error) => cli.report(error)
      Mistake(mistake) => report(1, "{mistake}")
      Rejection(rejection) => report(1, "{rejection.flourish}: {rejection.verdict}")
      JumpRejection(jump) =>
        report(1, "{jump.flourish}: {jump.verdict}, when the time is set from {jump.shown}")
      Mismatch(mismatch) => report(1, mismatch.message)
      stream.Damage(damage) => report(1, damage.message)
      Refusal(refusal) => report(1, refusal.message)
      live.NeedsTerminal(size) =>
        report(1, "this wall needs a terminal of {size.columns} columns and {size.lines} lines")
      zone.UnknownZone(error) => report(2, "{error}")
      Interrupted(interrupted) => {
        Signals.exit_with_signal(interrupted.signal)
        interrupted.signal.exit_code()
      }
      NoAnswer(_) => report(2, "the wait for a frame was interrupted")
      io.Error(error) => report(2, "{error}")
    }
  }
}
