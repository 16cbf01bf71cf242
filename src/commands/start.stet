// Where a run of `steps` or `plan` starts.
import cli
import io
import ../design { Design }
import ../minute { Minute }
import ../show { Show }
import ../stream
import ../wall { Setup }
import ./common { Refusal }

pub data Options {
  from: Minute?,     // the time that the wall shows at the start
  after: cli.File?,  // or an earlier stream, to start exactly where it ends
  set: Minute?,      // with --after, the time that the first minute lands on
}

pub Options is cli.Cli { from as "--from HH:MM", set as "--set HH:MM" }

pub type Start = from(Minute) | after(earlier: Path, set: Minute?)

// Refuses a wrong mix of options. A `where` on Options would do that too soon, before a bad value
// in one of the command's other options had been reported.
pub fn Start.new(options: Options) -> Start {
  match (options.from, options.after, options.set) {
    (some(minute), none, none) => :from(minute)
    (none, some(earlier), set) => :after(earlier.path(), set)
    (some(_), none, some(_)) => fail cli.invalid("clocks", "--set needs --after")
    else => fail cli.invalid("clocks", "give either --from or --after")
  }
}

pub fn Start.earlier_stream(self) -> Path? {
  if self is :after(earlier, _) { earlier } else { none }
}

pub fn Start.show(self, design: Design) -> Show {
  match self {
    :from(minute) => Show(design, minute)
    :after(earlier, set) => {
      var show = Show.resume(design, end_of_stream(earlier))
      if set is some(time) { show.set_time(time) }
      show
    }
  }
}

fn end_of_stream(file: Path) -> Setup {
  end = stream.replay(io.reader(file), (edit wall, burst) => wall.run(burst, 0, burst.ticks()))
  end.setup()
    else fail Refusal { message: "the earlier stream ends partway through a minute or a move" }
}
