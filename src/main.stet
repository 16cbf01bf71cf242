// The command line. It exits with 1 if it refuses its input, and with 2 if it can't read or write.
import cli
import io
import system
import zone
import ./commands/check
import ./commands/common { Refusal }
import ./commands/frames
import ./commands/interrupt { Interrupted }
import ./commands/plan
import ./commands/play
import ./commands/steps
import ./outline { Mistake }
import ./show { Mismatch, Rejection }
import ./stream

// Plans and simulates a wall of two-handed dials that spells the time.
type Command =
  // say whether each flourish always arrives by the minute
  | check(design: cli.File)
  // write the stream of pulses for the motors
  | steps(design: cli.File, steps.Options)
  // list each minute's flourish, and what it costs the motors
  | plan(design: cli.File, plan.Options)
  // run a step stream, or standard input, on a simulated wall
  | frames(stream: cli.File?, frames.Options)
  // show the wall in the terminal, until Ctrl-C
  | play(design: cli.File, play.Options)

Command is cli.Cli

fn run(command: Command) -> u8 {
  match command {
    :check(file) => return check.run(file.path())
    :steps(file, options) => steps.run(file.path(), options)
    :plan(file, options) => plan.run(file.path(), options)
    :frames(file, options) => frames.run(file?.path(), options)
    :play(file, options) => play.run(file.path(), options)
  }

  0
}

fn report(exit_code: u8, message: Str) -> u8 {
  io.report(exit_code, "clocks: {system.unquoted_line(message)}")
}

fn main() -> u8 {
  command = cli.read<Command>("clocks") catch e { return cli.report(e) }
  run(command) catch failure {
    match failure {
      cli.Error(error) => cli.report(error)
      Mistake(mistake) => report(1, "{mistake}")
      Rejection(rejection) => report(1, "{rejection}")
      Mismatch(mismatch) => report(1, mismatch.message)
      stream.Damage(damage) => report(1, damage.message)
      Refusal(refusal) => report(1, refusal.message)
      zone.UnknownZone(error) => report(2, "{error}")
      Interrupted(interrupted) => {
        Signals.exit_with_signal(interrupted.signal)
        interrupted.signal.exit_code()
      }
      NoAnswer(_) => report(2, "the wait for a frame was interrupted")
      io.Error(error) => report(2, "{error}")
    }
  }
}
