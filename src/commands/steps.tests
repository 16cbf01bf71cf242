import crc
import tasks
import unix { SignalKind }
import server/scenarios {
  CommandResult, main_host, read_file, read_file_bytes, run_command, start_command, write_file,
}
import ../main { with_designs, with_night }
import ../samples { lobby }

test "a rejected flourish stops the stream before it starts" with scenarios {
  with_designs(() => {
    outcome = run_command(each("steps hasty --from 12:00", "steps hasty --from 12:00 -o stream"))
    expect outcome.exit_code == 1 and outcome.stdout == "" and read_file_bytes("stream") is none
    expect outcome.stderr.starts_with("clocks: dash: rejected: line 28")
  })
}

test "a stream doesn't replace its design, or go to a terminal" with scenarios {
  with_designs(() => {
    expect run_command("steps lobby --from 12:00 -o lobby").exit_code == 1
    expect read_file("lobby") == lobby
    expect run_command("steps small --from 12:00", has_terminal: true).exit_code == 1
  })
}

test "a stream doesn't replace the earlier one that it follows" with scenarios {
  with_night(() => {
    night = read_file_bytes("night")
    expect run_command("steps summer --after night --set 03:00 --out {each("night", "./night")}")
      == CommandResult {
        exit_code: 1,
        stderr: "clocks: the stream would overwrite the earlier stream\n",
      }

    expect read_file_bytes("night") == night
  })
}

// Every file on the machine, including hidden ones, with its checksum.
fn all_files() -> List<(Text, u32)> {
  main_host()
    .edit_disk(disk => disk.files.map((name, bytes) => (copy name, crc.crc32(0, bytes))))
    .sorted()
}

type Percent = Int where 0 <= it <= 100

test "whenever steps is told to stop, it fails and changes no file, unless the stream is saved" (
  progress: Percent,
  has_old_file: Bool,
) with scenarios {
  set_time_limit(120s)
  signal = each(SignalKind.int, SignalKind.term, SignalKind.hup)
  sync_time = each(1ms, 20s)
  command = "steps turns --after night --minutes 30 --out day"
  with_night(() => {
    scenarios.set_disk_fault(:slow(sync_time))
    started = Clock.monotonic()
    expect run_command(command) == CommandResult {}
    (length, finished) = (Clock.monotonic() - started, all_files())
    if has_old_file { write_file("day", "an old stream") } else { scenarios.remove_file("day") }
    before = all_files()

    process = start_command(command)
    _ = tasks.sleep(length * progress / 100)
    process.signal(signal)

    // A call to the fake disk takes 2 ms, and the one that's under way may be the rename.
    _ = tasks.sleep(3ms)
    is_saved = all_files() == finished

    // On a slow disk, whoever sent the signal may lose patience and send another.
    _ = tasks.sleep(1s)
    if process.exit_code() is none { process.signal(signal) }

    expect process.wait_for_exit(2 * sync_time) == if is_saved { 0 } else { 128 + signal.number }
    expect all_files() == if is_saved { finished } else { before }
  })
}
