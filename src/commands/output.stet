// Where `steps` sends a stream. With no `out`, that's standard output.
import io
import ./common { Refusal }
import ./interrupt

// Refuses a terminal, and the files that the stream is made from.
pub fn check(out: Path?, design: Path, earlier_stream: Path?) {
  if out is some(path) {
    refuse_overwriting(design, path, "its design")
    if earlier_stream is some(earlier) { refuse_overwriting(earlier, path, "the earlier stream") }
  } else if Terminal.is_terminal(:output) {
    fail Refusal { message: "a step stream is binary, so pipe it or name a file with --out" }
  }
}

fn refuse_overwriting(input: Path, out: Path, name: Str) {
  if io.is_same_file(input, out) {
    fail Refusal { message: "the stream would overwrite {name}" }
  }
}

// Writes what `fill` adds. If a signal stops it, no partial file is left, so long as `fill` calls
// `interrupt.stop_if_canceled` as it goes.
pub fn write<E>(out: Path?, fill: fn(fn([u8]) fails io.Error) fails E | io.Error) {
  if is_saved_file(out) {
    interrupt.cancel_at_signal(() => io.save_or_print(out, fill))
  } else {
    // A pipe or a device has nothing to clean up, and a write that's stuck there can't be canceled,
    // so a signal is left to end the program at once.
    io.save_or_print(out, fill)
  }
}

// Whether `out` is a regular file, or will be a new one.
fn is_saved_file(out: Path?) -> Bool {
  out is some(path) and io.stat(path)?.kind is none | some(:file)
}
