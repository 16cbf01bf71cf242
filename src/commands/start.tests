// These tests are of --from, --after and --set, which `steps` and `plan` share.
import server/scenarios { CommandResult, read_file, read_file_bytes, run_command, write_file }
import ../main { resting_stream, with_designs, with_night, with_tall_stream }
import ../samples {
  flourish_of, long_flourishes, office, office_wall, office_week, plain_flourish, schedule_of,
  tall_office, wall_with,
}

test "a stream needs exactly one start" with scenarios {
  with_designs(() => {
    outcome = run_command(each("steps small", "steps small --from 12:00 --after x"))
    expect outcome.exit_code == 2 and outcome.stderr.contains("give either --from or --after")
  })
}

test "of two wrong options, a bad value is reported first, and then a bad start" with scenarios {
  (arguments, reason) = each(
    ("steps small --minutes soon", "--minutes has to be an integer"),
    ("plan small --minutes 0", "--minutes must be at least 1"),
    ("plan small --set 03:00", "give either --from or --after"),
    ("steps small --set 03:00 --minutes 0", "give either --from or --after"),
    ("steps small --from 01:59 --set 03:00 --minutes 0", "--set needs --after"),
    ("steps x --after y --set 03:00 --minutes 0", "--set needs at least one minute to land in"),
  )
  with_designs(() => {
    expect run_command(arguments)
      == CommandResult { exit_code: 2, stderr: "clocks: {reason} (see --help)\n" }
  })
}

test "a stream that follows another moves just as one long stream would" with scenarios {
  with_designs(() => {
    write_file("swirl", wall_with(["move 9s 100 + 20 x cw", "land 9s ccw, cw"]))
    expect run_command("steps swirl --from 23:58 --minutes 4 -o whole") == CommandResult {}
    expect run_command("steps swirl --from 23:58 --minutes 3 -o part") == CommandResult {}
    expect run_command("steps swirl --after part -o rest") == CommandResult {}
    expect run_command("steps swirl --from 00:01 -o fresh") == CommandResult {}

    whole = run_command("frames whole").stdout
    expect run_command("frames rest").stdout.lines() == whole.lines().last_items(601)
    expect run_command("frames fresh").stdout.lines() != whole.lines().last_items(601)
  })
}

test "a stream follows another only with the same gears, and flourishes that are accepted"
    with scenarios {
  with_designs(() => {
    write_file("worn", wall_with(["land 3s"]) + "motor 1 1 1 slack 6")
    expect run_command("steps small --from 12:00 -o first") == CommandResult {}

    (name, reason) = each(("worn", "the earlier stream is for"), ("hasty", "dash: rejected"))
    outcome = run_command("steps {name} --after first -o next")
    expect outcome.exit_code == 1 and outcome.stderr.starts_with("clocks: {reason}")
    expect read_file_bytes("next") is none
  })
}

test "no stream follows one that ends between minutes" with scenarios {
  with_designs(() => {
    write_file("short", resting_stream(samples.at("12:00"), 100, [5999]))
    expect run_command("steps small --after short -o next") == CommandResult {
      exit_code: 1,
      stderr: "clocks: the earlier stream ends partway through a minute or a move\n",
    }
  })
}

test "a design with no schedule may go on from a stream that had one" with scenarios {
  with_designs(() => {
    write_file("week", office + schedule_of(["00:00-23:59 back"]))
    write_file("weekend", office_wall + plain_flourish + long_flourishes)
    expect run_command("steps week --from 09:57 --minutes 2 --out first") == CommandResult {}
    expect run_command("steps weekend --after first --out next") == CommandResult {}
    plan = """
      10:00 noon 2084
      10:01 plain 10
      10:02 wave 617
      total 2711
      busiest 5 1 2 278
      resting 68%

      """
    expect run_command("plan weekend --after first --minutes 3") == CommandResult { stdout: plan }
  })
}

test "under a schedule, streams and plans are the same wherever a run is split" with scenarios {
  split = each(1..=5)
  with_designs(() => {
    write_file(
      "night",
      office + schedule_of(["00:00 noon", "23:57-00:05 wave back plain", "00:00-23:59 plain"]),
    )
    expect run_command("steps night --from 23:56 --minutes 6 -o whole") == CommandResult {}
    expect run_command("steps night --from 23:56 --minutes {split} -o first") == CommandResult {}
    expect run_command("steps night --after first --minutes {6 - split} -o rest")
      == CommandResult {}

    frames = run_command("frames whole --fps 1").stdout
    expect run_command("frames rest --fps 1").stdout.lines() == frames.lines()[60 * split..]
    plan = run_command("plan night --from 23:56 --minutes 6").stdout
    expect run_command("plan night --after first").stdout.lines()[..6 - split]
      == plan.lines()[split..6]
  })
}

test "--set needs a time, an earlier stream and a minute to land in" with scenarios {
  command = each("plan", "steps")
  (options, reason) = each(
    ("--from 01:59 --set 03:00", "--set needs --after"),
    ("--set 03:00", "--after"),
    ("--after night --set 03:00 --minutes 0", "minute"),
    ("--after night --set 24:00", "must be a time from 00:00 to 23:59"),
    ("--after night --set 3:0", "must be a time from 00:00 to 23:59"),
  )
  with_night(() => {
    outcome = run_command("{command} summer {options}")
    expect outcome.exit_code == 2 and outcome.stdout == "" and outcome.stderr.contains(reason)
  })
}

test "a plan's first minute lands on a time that's later, earlier or the same" with scenarios {
  (arguments, stdout) = each(
    (
      "summer --set 03:00 --minutes 3",
      "03:00 wave 684\n03:01 plain 3\n03:02 back 326\ntotal 1013\nbusiest 3 1 2 122\nresting 85%\n",
    ),
    (
      "turns --set 00:00 --minutes 2",
      "00:00 back 314\n00:01 plain 10\ntotal 324\nbusiest 3 1 2 62\nresting 90%\n",
    ),
    (
      "summer --set 01:59 --minutes 2",
      "01:59 plain 0\n02:00 plain 56\ntotal 56\nbusiest 5 1 1 20\nresting 96%\n",
    ),
  )
  with_night(() => {
    expect run_command("plan {arguments} --after night") == CommandResult { stdout }
  })
}

test "a stream that sets the time starts a minute before it, on the old digits" with scenarios {
  with_night(() => {
    expect run_command("steps summer --after night --set 03:00 --minutes 2 --out morning")
      == CommandResult {}
    expect run_command("frames morning --at 0s").stdout
      == run_command("frames night --at 120s").stdout.replace("01:59", "02:59")
    expect run_command("frames morning --at 56s")
      == CommandResult { stdout: "02:59:56.000 0 30 2 31 0 0 10 35 18 39\n" }
    expect run_command("plan summer --after morning --minutes 2") == CommandResult {
      stdout: "03:02 back 326\n03:03 plain 10\ntotal 336\nbusiest 3 1 2 62\nresting 90%\n",
    }
  })
}

fn header_of(file: Str) -> Setup {
  bytes = read_file_bytes(file) else panic("it was just written")
  (setup, _) = stream.decode(bytes) catch _ { panic("it's a whole stream") }
  setup
}

test "the time may be set again and again, and each hand and gear starts as it was left" (
  times: [Minute; 3],
) with scenarios {
  with_night(() => {
    for turn, time in times {
      (earlier, next) = if turn % 2 == 0 { ("night", "day") } else { ("day", "night") }
      expect run_command("steps turns --after {earlier} --minutes 0 -o end") == CommandResult {}
      expect run_command("steps turns --after {earlier} --set {time} -o {next}") == CommandResult {}
      expect header_of(next) == Setup { ..header_of("end"), minute: time.plus(1439) }
      expect run_command("frames {next} --at 60s").stdout.starts_with("{time}:00.000 ")
    }
  })
}

test "setting the time that's coming anyway changes nothing" with scenarios {
  design = each("summer", "turns")
  (start, next) = each(("02:58", "03:00"), ("23:58", "00:00"), ("23:59", "00:01"))
  with_night(() => {
    expect run_command("steps {design} --from {start} -o first") == CommandResult {}
    run = "{design} --after first --minutes 3"
    expect run_command("steps {run} -o plain") == CommandResult {}
    expect run_command("steps {run} --set {next} -o set") == CommandResult {}
    expect read_file_bytes("set") == read_file_bytes("plain")
    expect run_command("plan {run} --set {next}") == run_command("plan {run}")
  })
}

test "a jump that's too far for its flourish is refused before anything is written" with scenarios {
  command = each("plan", "steps", "steps -o kept")
  with_night(() => {
    write_file("week", office_week("22:01-22:09"))
    write_file("kept", "an old stream")
    expect run_command("check week").exit_code == 0
    expect run_command("{command} week --after night --set 22:01") == CommandResult {
      exit_code: 1,
      stderr: "clocks: quick: rejected: line 24 has time for 10 steps, but the dial in column 5, "
        + "row 1 may need 21 on the way to 22:01, when the time is set from 01:59\n",
    }

    expect read_file("kept") == "an old stream"

    // Only the flourish that lands on the new time has to fit the jump.
    expect run_command("{command} week --after night --set 22:00 --minutes 2").exit_code == 0
  })
}

test "on a wall of two rows, a refused start says why, and writes nothing" with scenarios {
  (arguments, exit_code, reason) = each(
    ("worn", u8(1), "the earlier stream is for a wall of another size, or with other gears"),
    ("tall --from 00:01", u8(2), "give either --from or --after (see --help)"),
    (
      "quick --set 12:01",
      u8(1),
      "quick: rejected: line 27 has time for 5 steps, but the dial in column 2, row 1 may need 6 "
        + "on the way to 12:01, when the time is set from 00:01",
    ),
  )
  with_tall_stream(() => {
    write_file("worn", tall_office(worn_slack: 10))
    write_file(
      "quick",
      tall_office()
        + flourish_of("quick", ["land 0.1s"])
        + schedule_of(["12:01 quick", "00:00-23:59 swirl"]),
    )
    expect run_command("{each("plan", "steps --out b.steps")} {arguments} --after a.steps")
      == CommandResult { exit_code, stderr: "clocks: {reason}\n" }
    expect read_file_bytes("b.steps") is none
  })
}
