import server/scenarios { CommandResult, read_file_bytes, run_command, write_file }
import ../main { with_designs }
import ../samples {
  flourish_of, office, office_wall, office_week, plain_flourish, schedule_of, tall_office,
  wall_with,
}

test "check gives a verdict on each flourish" with scenarios {
  with_designs(() => {
    expect run_command("check lobby").exit_code == 0
    expect run_command("check hasty") == CommandResult {
      exit_code: 1,
      stdout: "f: accepted, and uses up to 95% of a motor's steps\n"
        + "dash: rejected: line 28 has time for 50 steps, but the dial in column 5, row 1 "
        + "may need 95 on the way to 00:10\n",
    }
  })
}

test "check fails even if only an earlier flourish is rejected" with scenarios {
  with_designs(() => {
    write_file("slow", wall_with(["hold 31s", "land 30s"]) + flourish_of("g", ["land 2s"]))
    expect run_command("check slow") == CommandResult {
      exit_code: 1,
      stdout: "f: rejected: its moves add up to more than a minute\n"
        + "g: accepted, and uses up to 95% of a motor's steps\n",
    }
  })
}

test "check judges each flourish on its own times, and leaves drafts alone" with scenarios {
  (quick_times, exit_code, verdict) = each(
    ("22:01-22:09", u8(0), "accepted, and uses up to 70% of a motor's steps"),
    (
      "22:01-22:10",
      u8(1),
      "rejected: line 24 has time for 10 steps, but the dial in column 5, row 1 may need 23 on the way to 22:10",
    ),
  )
  with_designs(() => {
    write_file("week", office_week(quick_times))
    expect run_command("check week") == CommandResult {
      exit_code,
      stdout: "plain: accepted, and uses up to 23% of a motor's steps\n"
        + "quick: {verdict}\n"
        + "wave: accepted, and uses up to 14% of a motor's steps\n"
        + "back: accepted, and uses up to 19% of a motor's steps\n"
        + "noon: accepted, and uses up to 13% of a motor's steps\n"
        + "draft: not scheduled\n",
    }

    // A rejection stops even a stream that wouldn't reach its time, and a draft stops nothing.
    expect run_command("steps week --from 12:00 -o stream").exit_code == exit_code
    expect (read_file_bytes("stream") is none) == (exit_code == 1)
  })
}

test "one move of over a minute gets the same verdict as two that add up to it" with scenarios {
  moves = each("spin 90s cw 1", "spin 45s cw 1\n  spin 45s cw 1")
  (lines, exit_code, verdict) = each(
    ("00:00-23:59 plain", u8(0), "not scheduled"),
    ("12:00 slow\n  00:00-23:59 plain", u8(1), "rejected: its moves add up to more than a minute"),
  )
  with_designs(() => {
    slow = flourish_of("slow", [moves, "land 3s"])
    write_file("long", office_wall + plain_flourish + slow + schedule_of([lines]))
    expect run_command("check long") == CommandResult {
      exit_code,
      stdout: "plain: accepted, and uses up to 23% of a motor's steps\nslow: {verdict}\n",
    }

    expect run_command("steps long --from 09:00 -o stream").exit_code == exit_code
    expect run_command("plan long --from 09:00 --minutes 1").exit_code == exit_code
  })
}

test "on a wall of two rows, a rejection names the worn gear's dial" with scenarios {
  with_designs(() => {
    write_file("tall", tall_office(spin: "1.37s"))
    expect run_command("check tall") == CommandResult {
      exit_code: 1,
      stdout: "swirl: rejected: line 24 has time for 68 steps, but the dial in column 4, row 2 "
        + "may need 69\n",
    }
  })
}

test "a schedule that leaves out a time is refused" with scenarios {
  with_designs(() => {
    write_file("gap", office + schedule_of(["08:00-18:00 wave", "18:02-07:58 plain"]))
    expect run_command("check gap")
      == CommandResult { exit_code: 1, stderr: "clocks: the schedule has no line for 07:59\n" }
  })
}

test "a design needs a flourish" with scenarios {
  with_designs(() => {
    write_file("bare", samples.small_wall)
    expect run_command("check bare")
      == CommandResult { exit_code: 1, stderr: "clocks: there's no flourish\n" }
  })
}

test "a design that's wrong or missing is reported" with scenarios {
  with_designs(() => {
    expect run_command("check typo")
      == CommandResult { exit_code: 1, stderr: "clocks: line 2: unknown keyword 'step'\n" }
    expect run_command("check x")
      == CommandResult { exit_code: 2, stderr: "clocks: \"x\": no such file or folder\n" }
  })
}

test "a decimal comma is refused, and not read as two hands' angles" with scenarios {
  with_designs(() => {
    write_file("comma", wall_with([each("move 5s 90 + 7,5 x", "move 5s 90,270"), "land 5s"]))
    expect run_command("check comma") == CommandResult {
      exit_code: 1,
      stderr: "clocks: line 26: a comma can't be between two digits, so write decimals with a point, "
        + "or put a space after the comma\n",
    }
  })
}

test "other commas, and those in comments, are accepted" with scenarios {
  with_designs(() => {
    moves = ["move 5s 90, 270  # not 90,270", "move 5s 7.5 x,90", "spin 5s cw 1,ccw 1", "land 5s"]
    write_file("commas", office_wall + flourish_of("f", moves))
    expect run_command("check commas")
      == CommandResult { stdout: "f: accepted, and uses up to 26% of a motor's steps\n" }
  })
}
