// These tests run the real main on a simulated machine.
import crc
import tasks
import unix { SignalKind }
import server/scenarios {
  CommandResult, main_host, move_clock, read_file, read_file_bytes, run_command, start_command,
  write_file,
}
import ./hardware { Count }
import ./samples {
  flourish_of, lobby, long_flourishes, office, office_wall, plain_flourish, schedule_of, wall_with,
}

fn with_designs(scene: fn()) {
  small = wall_with(["land 2s"])
  hasty = small + flourish_of("dash", ["land 1s"])
  scenarios.run(
    main,
    autostart: false,
    files: [("lobby", lobby), ("small", small), ("hasty", hasty), ("typo", "\nstep 720")],
    scene,
  )
}

test "check gives a verdict on each flourish" with scenarios {
  with_designs(() => {
    expect run_command("check lobby").exit_code == 0
    expect run_command("check hasty") == CommandResult {
      exit_code: 1,
      stdout: "f: accepted, and uses up to 95% of a motor's steps\n"
        + "dash: rejected: line 28 has time for 50 steps, but the dial in column 5, row 1 "
        + "may need 95 on the way to 00:10\n",
    }
  })
}

test "check fails even if only an earlier flourish is rejected" with scenarios {
  with_designs(() => {
    write_file("slow", wall_with(["hold 31s", "land 30s"]) + flourish_of("g", ["land 2s"]))
    expect run_command("check slow") == CommandResult {
      exit_code: 1,
      stdout: "f: rejected: its moves add up to more than a minute\n"
        + "g: accepted, and uses up to 95% of a motor's steps\n",
    }
  })
}

// The office's week, with a draft that's too long, and a quick flourish for these times.
fn office_week(quick_times: Str) -> Text {
  office + flourish_of("draft", ["hold 60s", "land 2s"]) + schedule_of([
    "12:00 noon",
    "08:00-18:00 every 15 wave back",
    "{quick_times} quick",
    "00:00-23:59 plain",
  ])
}

test "check judges each flourish on its own times, and leaves drafts alone" with scenarios {
  (quick_times, exit_code, verdict) = each(
    ("22:01-22:09", u8(0), "accepted, and uses up to 70% of a motor's steps"),
    (
      "22:01-22:10",
      u8(1),
      "rejected: line 24 has time for 10 steps, but the dial in column 5, row 1 may need 23 on the way to 22:10",
    ),
  )
  with_designs(() => {
    write_file("week", office_week(quick_times))
    expect run_command("check week") == CommandResult {
      exit_code,
      stdout: "plain: accepted, and uses up to 23% of a motor's steps\n"
        + "quick: {verdict}\n"
        + "wave: accepted, and uses up to 14% of a motor's steps\n"
        + "back: accepted, and uses up to 19% of a motor's steps\n"
        + "noon: accepted, and uses up to 13% of a motor's steps\n"
        + "draft: not scheduled\n",
    }

    // A rejection stops even a stream that wouldn't reach its time, and a draft stops nothing.
    expect run_command("steps week --from 12:00 -o stream").exit_code == exit_code
    expect (read_file_bytes("stream") is none) == (exit_code == 1)
  })
}

test "one move of over a minute gets the same verdict as two that add up to it" with scenarios {
  moves = each("spin 90s cw 1", "spin 45s cw 1\n  spin 45s cw 1")
  (lines, exit_code, verdict) = each(
    ("00:00-23:59 plain", u8(0), "not scheduled"),
    ("12:00 slow\n  00:00-23:59 plain", u8(1), "rejected: its moves add up to more than a minute"),
  )
  with_designs(() => {
    slow = flourish_of("slow", [moves, "land 3s"])
    write_file("long", office_wall + plain_flourish + slow + schedule_of([lines]))
    expect run_command("check long") == CommandResult {
      exit_code,
      stdout: "plain: accepted, and uses up to 23% of a motor's steps\nslow: {verdict}\n",
    }

    expect run_command("steps long --from 09:00 -o stream").exit_code == exit_code
    expect run_command("plan long --from 09:00 --minutes 1").exit_code == exit_code
  })
}

test "a schedule that leaves out a time is refused" with scenarios {
  with_designs(() => {
    write_file("gap", office + schedule_of(["08:00-18:00 wave", "18:02-07:58 plain"]))
    expect run_command("check gap")
      == CommandResult { exit_code: 1, stderr: "clocks: the schedule has no line for 07:59\n" }
  })
}

test "a design needs a flourish" with scenarios {
  with_designs(() => {
    write_file("bare", samples.small_wall)
    expect run_command("check bare")
      == CommandResult { exit_code: 1, stderr: "clocks: there's no flourish\n" }
  })
}

test "a design that's wrong or missing is reported" with scenarios {
  with_designs(() => {
    expect run_command("check typo")
      == CommandResult { exit_code: 1, stderr: "clocks: line 2: unknown keyword 'step'\n" }
    expect run_command("check x")
      == CommandResult { exit_code: 2, stderr: "clocks: \"x\": no such file or folder\n" }
  })
}

test "a decimal comma is refused, and not read as two hands' angles" with scenarios {
  with_designs(() => {
    write_file("comma", wall_with([each("move 5s 90 + 7,5 x", "move 5s 90,270"), "land 5s"]))
    expect run_command("check comma") == CommandResult {
      exit_code: 1,
      stderr: "clocks: line 26: a comma can't be between two digits, so write decimals with a point, "
        + "or put a space after the comma\n",
    }
  })
}

test "other commas, and those in comments, are accepted" with scenarios {
  with_designs(() => {
    moves = ["move 5s 90, 270  # not 90,270", "move 5s 7.5 x,90", "spin 5s cw 1,ccw 1", "land 5s"]
    write_file("commas", office_wall + flourish_of("f", moves))
    expect run_command("check commas")
      == CommandResult { stdout: "f: accepted, and uses up to 26% of a motor's steps\n" }
  })
}

// Adds the design `ties`, whose second move has the first's angles in other words, and the stream
// `first`. Several of those angles are halfway between two steps.
fn with_halfway_stream(scene: fn()) {
  moves = [
    "move 5s 32.6 + 0.4 x + 90, 6 x - 3",
    "move 5s 90 + 0.4 x - 360 + 32.6 cw, 357 + 6 x cw",
    "land 5s",
  ]
  with_designs(() => {
    write_file("ties", office_wall + flourish_of("f", moves))
    expect run_command("steps ties --from 01:58 --out first") == CommandResult {}
    scene()
  })
}

test "a stream takes each halfway angle to the clockwise step" with scenarios {
  with_halfway_stream(() => {
    expect run_command("frames first --at 55s")
      == CommandResult { stdout: "01:58:55.000 58 20 59 20 20 0 1 21 21 2\n" }
  })
}

test "a plan after a stream of halfway angles counts no stray turn" with scenarios {
  with_halfway_stream(() => {
    expect run_command("plan ties --after first --minutes 1")
      == CommandResult { stdout: "02:00 f 203\ntotal 203\nbusiest 3 1 1 44\nresting 75%\n" }
  })
}

test "no dial turns to reach an angle that it's already on" with scenarios {
  (first, second) =
    each(("90 + 3.6 x + 7.9 y", "3.6 x + 7.9 y + 90"), ("6.6 x + 8.7 y", "6.6 x + 8.7 y - 360"))
  with_designs(() => {
    // The schedule leaves the lobby's own flourishes as drafts.
    start = lobby + schedule_of(["00:00-23:59 f"])
    write_file("still", start + flourish_of("f", ["move 5s {first}", "hold 1s", "land 5s"]))
    write_file(
      "again",
      start + flourish_of("f", ["move 5s {first}", "move 1s {second} ccw", "land 5s"]),
    )
    still = run_command("plan still --from 00:00 --minutes 1")
    expect still.exit_code == 0 and run_command("plan again --from 00:00 --minutes 1") == still
  })
}

test "a stream's frames run across midnight" with scenarios {
  with_designs(() => {
    expect run_command("steps small --from 23:59 -o stream") == CommandResult {}
    frames = run_command("frames stream --fps 1").stdout
    expect frames.lines().size == 61
    expect frames.starts_with("23:59:00.000 20 180 30 180 225 225 50 180 90 180\n")

    // Half of each hand's pulses have been sent a second before, and five of them went on slack.
    expect frames.lines().last_items(2) == [
      "23:59:59.000 13 180 18 180 225 225 28 180 48 180",
      "00:00:00.000 0 180 0 180 225 225 0 180 0 180",
    ]
  })
}

test "a stream of no minutes still has its opening frame" with scenarios {
  with_designs(() => {
    expect run_command("steps small --from 12:34 --minutes 0 -o stream") == CommandResult {}
    expect run_command(each("frames stream", "frames stream --at 0s"))
      == CommandResult { stdout: "12:34:00.000 10 180 20 180 225 225 30 180 40 180\n" }
  })
}

test "a rejected flourish stops the stream before it starts" with scenarios {
  with_designs(() => {
    outcome = run_command(each("steps hasty --from 12:00", "steps hasty --from 12:00 -o stream"))
    expect outcome.exit_code == 1 and outcome.stdout == "" and read_file_bytes("stream") is none
    expect outcome.stderr.starts_with("clocks: dash: rejected: line 28")
  })
}

test "a stream doesn't replace its design, or go to a terminal" with scenarios {
  with_designs(() => {
    expect run_command("steps lobby --from 12:00 -o lobby").exit_code == 1
    expect read_file("lobby") == lobby
    expect run_command("steps small --from 12:00", has_terminal: true).exit_code == 1
  })
}

test "a stream doesn't replace the earlier one that it follows" with scenarios {
  with_night(() => {
    night = read_file_bytes("night")
    expect run_command("steps summer --after night --set 03:00 --out {each("night", "./night")}")
      == CommandResult {
        exit_code: 1,
        stderr: "clocks: the stream would overwrite the earlier stream\n",
      }

    expect read_file_bytes("night") == night
  })
}

// Every file on the machine, including hidden ones, with its checksum.
fn all_files() -> List<(Text, u32)> {
  main_host()
    .edit_disk(disk => disk.files.map((name, bytes) => (copy name, crc.crc32(0, bytes))))
    .sorted()
}

type Percent = Int where 0 <= it <= 100

test "whenever steps is told to stop, it fails and changes no file, unless the stream is saved" (
  progress: Percent,
  has_old_file: Bool,
) with scenarios {
  set_time_limit(120s)
  signal = each(SignalKind.int, SignalKind.term, SignalKind.hup)
  sync_time = each(1ms, 20s)
  command = "steps turns --after night --minutes 30 --out day"
  with_night(() => {
    scenarios.set_disk_fault(:slow(sync_time))
    started = Clock.monotonic()
    expect run_command(command) == CommandResult {}
    (length, finished) = (Clock.monotonic() - started, all_files())
    if has_old_file { write_file("day", "an old stream") } else { scenarios.remove_file("day") }
    before = all_files()

    process = start_command(command)
    _ = tasks.sleep(length * progress / 100)
    process.signal(signal)

    // A call to the fake disk takes 2 ms, and the one that's under way may be the rename.
    _ = tasks.sleep(3ms)
    is_saved = all_files() == finished

    // On a slow disk, whoever sent the signal may lose patience and send another.
    _ = tasks.sleep(1s)
    if process.exit_code() is none { process.signal(signal) }

    expect process.wait_for_exit(2 * sync_time) == if is_saved { 0 } else { 128 + signal.number }
    expect all_files() == if is_saved { finished } else { before }
  })
}

test "frames reports a stream that ends too soon" with scenarios {
  with_designs(() => {
    expect run_command("steps small --from 12:00 -o stream") == CommandResult {}
    expect run_command("frames stream --at 61s")
      == CommandResult { exit_code: 1, stderr: "clocks: the stream ends before 61s\n" }

    bytes = read_file_bytes("stream") else panic("it was just written")
    expect run_command("frames --at 60s", input: bytes[..bytes.size - 6])
      == CommandResult { exit_code: 1, stderr: "clocks: the step stream is cut short\n" }
  })
}

// Returns a stream in which the small wall only rests, for each of these numbers of ticks.
fn resting_stream(start: Minute, tick_rate: Count, rests: [Size]) -> List<u8> {
  setup = Setup { ..Show(Design.read(wall_with(["land 2s"])), start).setup(), tick_rate }
  var bytes = List<u8>()
  var writer = stream.Writer.start(setup, more => bytes.extend(more))
  for ticks in rests { writer.write(:rest(ticks), more => bytes.extend(more)) }
  writer.finish(more => bytes.extend(more))
  bytes
}

test "at any tick rate, frame n has the time n / fps, up to the stream's end" (
  start: Minute,
  tick_rate: Count,
  fps: u8,
  lengths: [u16; 3],
) with scenarios {
  rate = Int(fps) + 1
  rests = lengths.map(length => Size(length % (tick_rate + 1)))
  input = resting_stream(start, tick_rate, rests)
  times = List.filled_by(rests.sum() * rate / tick_rate + 1, n => {
    "{start}:{(n / rate).zero_pad(2)}.{(n % rate * 1000 / rate).zero_pad(3)}"
  })

  scenarios.run(main, autostart: false, scene: () => {
    positions = run_command("frames --fps {rate}", input).stdout
    expect positions.lines().map(line => copy line.cut(' ').0) == times
    drawings = run_command("frames --fps {rate} --format braille", input).stdout
    expect drawings.lines().filter(line => line.has(':')).map(line => copy line) == times
  })
}

test "a frame between two ticks has its own time" with scenarios {
  with_designs(() => {
    write_file("crystal", wall_with(["land 2s"]).replace("ticks 100", "ticks 1024"))
    expect run_command("steps crystal --from 12:00 -o stream") == CommandResult {}
    expect run_command("frames stream").stdout.lines()[1].starts_with("12:00:00.100 ")
    expect run_command("frames stream --at 42.1s").stdout.starts_with("12:00:42.100 ")
  })
}

test "there's no frame after a stream's end, even within a tick of it" with scenarios {
  with_designs(() => {
    expect run_command("steps small --from 12:00 -o stream") == CommandResult {}
    expect run_command("frames stream --fps 250").stdout.lines().size == 60 * 250 + 1
    expect run_command("frames stream --at 60.005s")
      == CommandResult { exit_code: 1, stderr: "clocks: the stream ends before 60.005s\n" }
  })
}

test "a stream that follows another moves just as one long stream would" with scenarios {
  with_designs(() => {
    write_file("swirl", wall_with(["move 9s 100 + 20 x cw", "land 9s ccw, cw"]))
    expect run_command("steps swirl --from 23:58 --minutes 4 -o whole") == CommandResult {}
    expect run_command("steps swirl --from 23:58 --minutes 3 -o part") == CommandResult {}
    expect run_command("steps swirl --after part -o rest") == CommandResult {}
    expect run_command("steps swirl --from 00:01 -o fresh") == CommandResult {}

    whole = run_command("frames whole").stdout
    expect run_command("frames rest").stdout.lines() == whole.lines().last_items(601)
    expect run_command("frames fresh").stdout.lines() != whole.lines().last_items(601)
  })
}

test "a stream follows another only with the same gears, and flourishes that are accepted"
    with scenarios {
  with_designs(() => {
    write_file("worn", wall_with(["land 3s"]) + "motor 1 1 1 slack 6")
    expect run_command("steps small --from 12:00 -o first") == CommandResult {}

    (name, reason) = each(("worn", "the earlier stream is for"), ("hasty", "dash: rejected"))
    outcome = run_command("steps {name} --after first -o next")
    expect outcome.exit_code == 1 and outcome.stderr.starts_with("clocks: {reason}")
    expect read_file_bytes("next") is none
  })
}

test "no stream follows one that ends between minutes" with scenarios {
  with_designs(() => {
    write_file("short", resting_stream(samples.at("12:00"), 100, [5999]))
    expect run_command("steps small --after short -o next") == CommandResult {
      exit_code: 1,
      stderr: "clocks: the earlier stream ends partway through a minute or a move\n",
    }
  })
}

test "a stream needs exactly one start" with scenarios {
  with_designs(() => {
    outcome = run_command(each("steps small", "steps small --from 12:00 --after x"))
    expect outcome.exit_code == 2 and outcome.stderr.contains("give either --from or --after")
  })
}

test "plan lists each minute, and a line's turns skip the times that it loses" with scenarios {
  with_designs(() => {
    write_file(
      "day",
      office + schedule_of(["12:00 noon", "11:56-12:04 every 2 wave back", "00:00-23:59 plain"]),
    )
    plan = """
      11:56 wave 603
      11:57 plain 3
      11:58 back 1280
      11:59 plain 10
      12:00 noon 2093
      12:01 plain 3
      12:02 wave 617
      12:03 plain 3
      12:04 back 1280
      12:05 plain 10
      12:06 plain 3
      total 5905
      busiest 5 1 1 654
      resting 80%

      """
    expect run_command("plan day --from 11:55 --minutes 11") == CommandResult { stdout: plan }
  })
}

test "plan follows a schedule through midnight" with scenarios {
  with_designs(() => {
    write_file(
      "night",
      office + schedule_of(["23:55-00:09 every 7 wave back", "23:58-23:57 plain plain noon"]),
    )
    plan = """
      23:55 wave 603
      23:56 plain 3
      23:57 noon 2026
      23:58 plain 10
      23:59 plain 3
      00:00 noon 2092
      00:01 plain 10
      00:02 back 1266
      00:03 plain 10
      total 6023
      busiest 5 1 2 642
      resting 76%

      """
    expect run_command("plan night --from 23:54 --minutes 9") == CommandResult { stdout: plan }
  })
}

test "a design with no schedule may go on from a stream that had one" with scenarios {
  with_designs(() => {
    write_file("week", office + schedule_of(["00:00-23:59 back"]))
    write_file("weekend", office_wall + plain_flourish + long_flourishes)
    expect run_command("steps week --from 09:57 --minutes 2 --out first") == CommandResult {}
    expect run_command("steps weekend --after first --out next") == CommandResult {}
    plan = """
      10:00 noon 2084
      10:01 plain 10
      10:02 wave 617
      total 2711
      busiest 5 1 2 278
      resting 68%

      """
    expect run_command("plan weekend --after first --minutes 3") == CommandResult { stdout: plan }
  })
}

test "under a schedule, streams and plans are the same wherever a run is split" with scenarios {
  split = each(1..=5)
  with_designs(() => {
    write_file(
      "night",
      office + schedule_of(["00:00 noon", "23:57-00:05 wave back plain", "00:00-23:59 plain"]),
    )
    expect run_command("steps night --from 23:56 --minutes 6 -o whole") == CommandResult {}
    expect run_command("steps night --from 23:56 --minutes {split} -o first") == CommandResult {}
    expect run_command("steps night --after first --minutes {6 - split} -o rest")
      == CommandResult {}

    frames = run_command("frames whole --fps 1").stdout
    expect run_command("frames rest --fps 1").stdout.lines() == frames.lines()[60 * split..]
    plan = run_command("plan night --from 23:56 --minutes 6").stdout
    expect run_command("plan night --after first").stdout.lines()[..6 - split]
      == plan.lines()[split..6]
  })
}

test "a plan lasts a day unless it's given a length, which is a minute at least" with scenarios {
  with_designs(() => {
    day = run_command("plan small --from 12:00").stdout
    expect day.lines().size == 1443 and day.starts_with("12:01 f 10\n")
    expect run_command("plan small --from 12:00 --minutes 1").stdout.lines().size == 4

    outcome = run_command(
      each("plan small --from 12:00 --minutes 0", "plan small", "plan small --from 12:00 --after x")
    )
    expect outcome.exit_code == 2 and outcome.stdout == ""
  })
}

test "plan refuses what steps refuses, and prints nothing" with scenarios {
  (arguments, exit_code, reason) = each(
    ("idle --from 11:59", u8(1), "line 37: earlier lines take all"),
    ("hasty --from 12:00", u8(1), "dash: rejected"),
    ("hasty --after first", u8(1), "dash: rejected"),
    ("worn --after first", u8(1), "the earlier stream is for"),
    ("hasty --after first --set 03:00", u8(1), "dash: rejected"),
    ("worn --after first --set 03:00", u8(1), "the earlier stream is for"),
    ("redrawn --after first --set 03:00", u8(1), "the earlier stream doesn't end on"),
    ("small --after short", u8(1), "the earlier stream ends partway"),
    ("small --after small", u8(1), "this isn't a step stream"),
    ("small --after x", u8(2), "no such file"),
    ("x --from 12:00", u8(2), "no such file"),
  )
  with_designs(() => {
    write_file("idle", office + schedule_of(["00:00-23:59 plain", "12:00 noon"]))
    write_file("redrawn", wall_with(["land 3s"]).replace("b 10", "b 11"))
    write_file("worn", wall_with(["land 3s"]) + "motor 1 1 1 slack 6")
    write_file("short", resting_stream(samples.at("12:00"), 100, [5999]))
    expect run_command("steps small --from 12:00 -o first") == CommandResult {}

    outcome = run_command("plan {arguments}")
    expect outcome.exit_code == exit_code
      and outcome.stdout == ""
      and outcome.stderr.contains(reason)
    expect outcome == run_command("steps {arguments}")
  })
}

// The office's wall, with three flourishes and no schedule.
fn summer_turns() -> Text {
  office_wall
    + plain_flourish
    + flourish_of("wave", ["hold 1s", "spin 10s cw 1", "land 4s cw"])
    + flourish_of("back", ["move 5s 90, 270", "land 4s ccw"])
}

// Adds the designs `turns` and `summer`, and the stream `night`, which ends on 01:59.
fn with_night(scene: fn()) {
  with_designs(() => {
    write_file("turns", summer_turns())
    write_file(
      "summer",
      summer_turns() + schedule_of(["03:00 wave", "03:02 back", "00:00-23:59 plain"]),
    )
    expect run_command("steps summer --from 01:57 --minutes 2 --out night") == CommandResult {}
    scene()
  })
}

test "a plan's first minute lands on a time that's later, earlier or the same" with scenarios {
  (arguments, stdout) = each(
    (
      "summer --set 03:00 --minutes 3",
      "03:00 wave 684\n03:01 plain 3\n03:02 back 326\ntotal 1013\nbusiest 3 1 2 122\nresting 85%\n",
    ),
    (
      "turns --set 00:00 --minutes 2",
      "00:00 back 314\n00:01 plain 10\ntotal 324\nbusiest 3 1 2 62\nresting 90%\n",
    ),
    (
      "summer --set 01:59 --minutes 2",
      "01:59 plain 0\n02:00 plain 56\ntotal 56\nbusiest 5 1 1 20\nresting 96%\n",
    ),
  )
  with_night(() => {
    expect run_command("plan {arguments} --after night") == CommandResult { stdout }
  })
}

test "a stream that sets the time starts a minute before it, on the old digits" with scenarios {
  with_night(() => {
    expect run_command("steps summer --after night --set 03:00 --minutes 2 --out morning")
      == CommandResult {}
    expect run_command("frames morning --at 0s").stdout
      == run_command("frames night --at 120s").stdout.replace("01:59", "02:59")
    expect run_command("frames morning --at 56s")
      == CommandResult { stdout: "02:59:56.000 0 30 2 31 0 0 10 35 18 39\n" }
    expect run_command("plan summer --after morning --minutes 2") == CommandResult {
      stdout: "03:02 back 326\n03:03 plain 10\ntotal 336\nbusiest 3 1 2 62\nresting 90%\n",
    }
  })
}

fn header_of(file: Str) -> Setup {
  var unread = read_file_bytes(file) else panic("it was just written")
  reader = stream.Reader.start(size => {
    rest = unread.split_off(size)
    replace(edit unread, rest)
  }) catch _ {
    panic("it's a whole stream")
  }

  reader.setup
}

test "the time may be set again and again, and each hand and gear starts as it was left" (
  times: [Minute; 3],
) with scenarios {
  with_night(() => {
    for turn, time in times {
      (earlier, next) = if turn % 2 == 0 { ("night", "day") } else { ("day", "night") }
      expect run_command("steps turns --after {earlier} --minutes 0 -o end") == CommandResult {}
      expect run_command("steps turns --after {earlier} --set {time} -o {next}") == CommandResult {}
      expect header_of(next) == Setup { ..header_of("end"), minute: time.plus(1439) }
      expect run_command("frames {next} --at 60s").stdout.starts_with("{time}:00.000 ")
    }
  })
}

test "setting the time that's coming anyway changes nothing" with scenarios {
  design = each("summer", "turns")
  (start, next) = each(("02:58", "03:00"), ("23:58", "00:00"), ("23:59", "00:01"))
  with_night(() => {
    expect run_command("steps {design} --from {start} -o first") == CommandResult {}
    run = "{design} --after first --minutes 3"
    expect run_command("steps {run} -o plain") == CommandResult {}
    expect run_command("steps {run} --set {next} -o set") == CommandResult {}
    expect read_file_bytes("set") == read_file_bytes("plain")
    expect run_command("plan {run} --set {next}") == run_command("plan {run}")
  })
}

test "a jump that's too far for its flourish is refused before anything is written" with scenarios {
  command = each("plan", "steps", "steps -o kept")
  with_night(() => {
    write_file("week", office_week("22:01-22:09"))
    write_file("kept", "an old stream")
    expect run_command("check week").exit_code == 0
    expect run_command("{command} week --after night --set 22:01") == CommandResult {
      exit_code: 1,
      stderr: "clocks: quick: rejected: line 24 has time for 10 steps, but the dial in column 5, "
        + "row 1 may need 21 on the way to 22:01, when the time is set from 01:59\n",
    }

    expect read_file("kept") == "an old stream"

    // Only the flourish that lands on the new time has to fit the jump.
    expect run_command("{command} week --after night --set 22:00 --minutes 2").exit_code == 0
  })
}

test "--set needs a time, an earlier stream and a minute to land in" with scenarios {
  command = each("plan", "steps")
  (options, reason) = each(
    ("--from 01:59 --set 03:00", "--set needs --after"),
    ("--set 03:00", "--after"),
    ("--after night --set 03:00 --minutes 0", "minute"),
    ("--after night --set 24:00", "must be a time from 00:00 to 23:59"),
    ("--after night --set 3:0", "must be a time from 00:00 to 23:59"),
  )
  with_night(() => {
    outcome = run_command("{command} summer {options}")
    expect outcome.exit_code == 2 and outcome.stdout == "" and outcome.stderr.contains(reason)
  })
}

test "play draws the stream's frames as their times come" with scenarios {
  with_designs(() => {
    expect run_command("steps small --from 09:59 -o stream") == CommandResult {}
    on_the_minute = run_command("frames stream --format braille --at 60s").stdout

    process = start_command("play small --from 09:59", has_terminal: true)
    _ = tasks.sleep(60.02s)
    expect process.stdout().ends_with(on_the_minute)
    _ = tasks.sleep(1s)
    expect process.stdout().ends_with("10:00:01.000\n")
    process.signal(:term)
    expect process.wait_for_exit(1s) == 143
  })
}

test "play follows the schedule" with scenarios {
  with_designs(() => {
    write_file("week", office_week("22:01"))
    write_file("always", office + schedule_of(["00:00-23:59 noon"]))
    expect run_command("steps always --from 11:59 -o stream") == CommandResult {}
    mid_spin = run_command("frames stream --format braille --at 32s").stdout

    process = start_command("play week --from 11:59", has_terminal: true)
    _ = tasks.sleep(32.02s)
    expect process.stdout().ends_with(mid_spin)
    process.signal(:term)
    expect process.wait_for_exit(1s) == 143
  })
}

fn sleep_until_midnight_utc() {
  _ = tasks.sleep(24h - Duration.from_ms(Clock.now().ms() % 24h.ms()))
}

test "play joins the local time partway through a minute" with scenarios {
  with_designs(() => {
    sleep_until_midnight_utc()
    _ = tasks.sleep(20s)
    process = start_command("TZ=JST-9 play small", has_terminal: true)
    _ = tasks.sleep(1.02s)
    expect process.stdout().ends_with("09:00:21.000\n")
    expect not process.stdout().contains("09:00:19.000")
    process.signal(:term)
    expect process.wait_for_exit(1s) == 143
  })
}

test "play follows a jump of the local clock when its minute ends" with scenarios {
  (jump, time, restarts) = each(
    (0s, "09:01:01", 0),
    (1h, "10:01:01", 1),
    (-1h, "08:01:01", 1),
    (30s, "09:01:31", 1),
    (-30s, "09:00:31", 1),
    (1s, "09:01:02", 1),
  )
  with_designs(() => {
    sleep_until_midnight_utc()
    _ = tasks.sleep(57s)
    process = start_command("TZ=JST-9 play small", has_terminal: true)
    _ = tasks.sleep(1.02s)
    move_clock(jump)
    _ = tasks.sleep(1s)
    expect process.stdout().lines().last() == "09:00:59.000"
    _ = tasks.sleep(2s)
    expect process.stdout().lines().last() == "{time}.000"
    expect process.stdout().count("\u{1b}[2J") == 1 + restarts
    process.signal(:term)
    expect process.wait_for_exit(1s) == 143

    // The hands have jumped too, and not just the line below them.
    expect run_command("steps small --from {time[..5]} -o stream") == CommandResult {}
    drawing = run_command("frames stream --format braille --at {time[6..]}s").stdout
    expect drawing.ends_with("{time}.000\n") and process.stdout().ends_with(drawing)
  })
}

test "play needs a terminal, and a design that's accepted" with scenarios {
  with_designs(() => {
    expect run_command("play lobby") == CommandResult {
      exit_code: 1,
      stderr: "clocks: this wall needs a terminal of 78 columns and 20 lines\n",
    }

    expect run_command("play hasty", has_terminal: true).exit_code == 1
  })
}

test "play needs room for the wall and the cursor, and no more" with scenarios {
  with_designs(() => {
    (columns, lines, fits) = each((30, 5, true), (29, 5, false), (30, 4, false))
    process = start_command("play small --from 12:00", has_terminal: true)
    process.resize(columns, lines)
    _ = tasks.sleep(1s)
    if fits { process.signal(:term) }
    expect process.wait_for_exit(1s) == if fits { 143 } else { 1 }
  })
}
