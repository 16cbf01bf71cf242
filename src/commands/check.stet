// The `check` command, which gives a verdict on each flourish.
import io
import ../rehearsal
import ./common { read_design }

// Returns the exit code.
pub fn run(file: Path) -> u8 {
  design = read_design(file)
  var exit_code = u8(0)
  io.with_stdout(
    add => for place, flourish in design.flourishes {
      verdict = rehearsal.judge(design, place)
      add("{flourish.name}: {verdict}\n")
      if verdict.is_rejection() { exit_code = 1 }
    }
  )

  exit_code
}
