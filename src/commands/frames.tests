import server/scenarios { CommandResult, read_file_bytes, run_command, write_file }
import ../hardware { Count }
import ../main { resting_stream, with_designs, with_tall_stream }
import ../minute { Minute }
import ../samples { wall_with }

test "a stream's frames run across midnight" with scenarios {
  with_designs(() => {
    expect run_command("steps small --from 23:59 -o stream") == CommandResult {}
    frames = run_command("frames stream --fps 1").stdout
    expect frames.lines().size == 61
    expect frames.starts_with("23:59:00.000 20 180 30 180 225 225 50 180 90 180\n")

    // Half of each hand's pulses have been sent a second before, and five of them went on slack.
    expect frames.lines().last_items(2) == [
      "23:59:59.000 13 180 18 180 225 225 28 180 48 180",
      "00:00:00.000 0 180 0 180 225 225 0 180 0 180",
    ]
  })
}

test "a stream of no minutes still has its opening frame" with scenarios {
  with_designs(() => {
    expect run_command("steps small --from 12:34 --minutes 0 -o stream") == CommandResult {}
    expect run_command(each("frames stream", "frames stream --at 0s"))
      == CommandResult { stdout: "12:34:00.000 10 180 20 180 225 225 30 180 40 180\n" }
  })
}

test "frames reports a stream that ends too soon" with scenarios {
  with_designs(() => {
    expect run_command("steps small --from 12:00 -o stream") == CommandResult {}
    expect run_command("frames stream --at 61s")
      == CommandResult { exit_code: 1, stderr: "clocks: the stream ends before 61s\n" }

    bytes = read_file_bytes("stream") else panic("it was just written")
    expect run_command("frames --at 60s", input: bytes[..bytes.size - 6])
      == CommandResult { exit_code: 1, stderr: "clocks: the step stream is cut short\n" }
  })
}

test "at any tick rate, frame n has the time n / fps, up to the stream's end" (
  start: Minute,
  tick_rate: Count,
  fps: u8,
  lengths: [u16; 3],
) with scenarios {
  rate = Int(fps) + 1
  rests = lengths.map(length => Size(length % (tick_rate + 1)))
  input = resting_stream(start, tick_rate, rests)
  times = List.filled_by(rests.sum() * rate / tick_rate + 1, n => {
    "{start}:{(n / rate).zero_pad(2)}.{(n % rate * 1000 / rate).zero_pad(3)}"
  })

  with_designs(() => {
    positions = run_command("frames --fps {rate}", input).stdout
    expect positions.lines().map(line => copy line.cut(' ').0) == times
    drawings = run_command("frames --fps {rate} --format braille", input).stdout
    expect drawings.lines().filter(line => line.has(':')).map(line => copy line) == times
  })
}

test "a frame between two ticks has its own time" with scenarios {
  with_designs(() => {
    write_file("crystal", wall_with(["land 2s"]).replace("ticks 100", "ticks 1024"))
    expect run_command("steps crystal --from 12:00 -o stream") == CommandResult {}
    expect run_command("frames stream").stdout.lines()[1].starts_with("12:00:00.100 ")
    expect run_command("frames stream --at 42.1s").stdout.starts_with("12:00:42.100 ")
  })
}

test "there's no frame after a stream's end, even within a tick of it" with scenarios {
  with_designs(() => {
    expect run_command("steps small --from 12:00 -o stream") == CommandResult {}
    expect run_command("frames stream --fps 250").stdout.lines().size == 60 * 250 + 1
    expect run_command("frames stream --at 60.005s")
      == CommandResult { exit_code: 1, stderr: "clocks: the stream ends before 60.005s\n" }
  })
}

test "a frame of two rows has its hands in reading order, until the stream ends" with scenarios {
  with_tall_stream(() => {
    expect run_command("frames a.steps --at 114.505s") == CommandResult {
      stdout: "00:00:54.505 11 54 12 54 23 54 34 54 37 54 7 58 4 58 52 58 43 3 42 58\n",
    }

    expect run_command("frames a.steps --at 120.005s")
      == CommandResult { exit_code: 1, stderr: "clocks: the stream ends before 120.005s\n" }
  })
}
