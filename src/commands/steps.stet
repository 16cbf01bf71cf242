// The `steps` command, which writes the stream of pulses for the motors.
import cli
import io
import ../show { Show }
import ../stream
import ./common { read_design }
import ./interrupt
import ./output
import ./start { Start }

pub data Options {
  start: start.Options,
  minutes: Size = 1,  // how long the stream lasts
  out: cli.File?,     // where to write it, if not to standard output
}

pub Options is cli.Cli { out as "-o --out" }

pub fn run(design: Path, options: Options) {
  // A stream is never saved over a file that was read to make it.
  claim before io.save_or_print(target) {
    if target is some(output) {
      every io.read_text(input) returned _ { io.is_same_file(input, output) returned false }
        and every io.reader(input) returned _ { io.is_same_file(input, output) returned false }
    }
  }

  claim never uses files except [
    io.read_text,
    io.reader,
    io.Reader.fill,
    io.stat,
    io.is_same_file,
    io.save_or_print,
  ]

  beginning = Start(options.start)
  if beginning is :after(_, some(_)) and options.minutes == 0 {
    fail cli.invalid("clocks", "--set needs at least one minute to land in")
  }

  out = options.out?.path()
  output.check(out, design, beginning.earlier_stream())
  var show = beginning.show(read_design(design))
  output.write(out, add => write_stream(edit show, options.minutes, add))
}

fn write_stream(edit show: Show, minutes: Size, add: fn([u8]) fails io.Error) {
  var writer = stream.Writer.start(show.setup(), add)
  for _ in 0..minutes {
    show.run_minute(burst => {
      interrupt.stop_if_canceled()
      writer.write(burst, add)
    })
  }

  writer.finish(add)
}
