// The `frames` command, which shows what a stream's pulses do to a simulated wall.
import cli
import io
import ../camera { Camera, FrameRate }
import ../frame
import ../stream
import ./common { Refusal }

pub data Options {
  format: frame.Format = :positions,  // each hand's step, a drawing in text, or a picture
  fps: FrameRate = 10,  // frames in a second
  at: Offset?,  // write only the frame this far into the stream, such as 42.5s
}

pub Options is cli.Cli { format as "--format" }

type Offset = Duration where it >= 0s, "can't be negative"

pub fn run(file: Path?, options: Options) {
  var camera = if options.at is some(time) {
    Camera.still(time)
  } else {
    Camera.filming(options.fps)
  }

  io.with_stdout(add => {
    _ = stream.replay(io.reader_or_stdin(file), (edit wall, burst) => {
      camera.watch(
        edit wall,
        burst,
        (seen, elapsed) => add(frame.render(seen, elapsed, options.format)),
      )
    })
  })

  if options.at is some(time) and not camera.is_finished() {
    fail Refusal { message: "the stream ends before {time}" }
  }
}
