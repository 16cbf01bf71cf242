// The command line. It exits with 1 if it refuses its input, and with 2 if it can't read or write.
import cli
import io
import system
import ./design { Design }
import ./outline { Mistake }
import ./rehearsal

// Plans and simulates a wall of two-handed dials that spells the time.
type Command =
  | check(design: cli.File)  // say whether each flourish always arrives by the minute

Command is cli.Cli

fn check(file: Path) -> u8 {
  design = Design.read(io.read_text(file))
  var exit_code = u8(0)
  for flourish in design.flourishes {
    verdict = rehearsal.judge(design, flourish)
    Console.print("{flourish.name}: {verdict}")
    if verdict is not :accepted(_) { exit_code = 1 }
  }

  exit_code
}

fn run(command: Command) -> u8 {
  match command {
    :check(file) => check(file.path())
  }
}

fn report(exit_code: u8, message: Str) -> u8 {
  io.report(exit_code, "clocks: {system.unquoted_line(message)}")
}

fn main() -> u8 {
  command = cli.read<Command>("clocks") catch e { return cli.report(e) }
  run(command) catch failure {
    match failure {
      Mistake(mistake) => report(1, "{mistake}")
      io.Error(error) => report(2, "{error}")
    }
  }
}
