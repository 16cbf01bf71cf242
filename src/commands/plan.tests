import server/scenarios { CommandResult, run_command, write_file }
import ../design { Design }
import ../main { resting_stream, with_designs, with_tall_stream }
import ../samples { at, flourish_of, office, schedule_of, two_row_wall, wall_with }

fn plan_of(design: Str, from: Str, minutes: Size) -> Text {
  var bytes = List<u8>()
  write(Show(Design.read(design), at(from)), minutes, more => bytes.extend(more))
  bytes.utf8_lossy()
}

test "a tie for busiest goes to the top row, then the left column, then hand 1" {
  two_rows = two_row_wall + flourish_of("f", ["spin 20s ccw 1", "land 4s"])
  (first, second, winner) =
    each(("1 2 1", "4 1 2", "4 1 2"), ("4 2 1", "2 2 2", "2 2 2"), ("3 2 2", "3 2 1", "3 2 1"))
  plan = plan_of(two_rows + "motor {first} slack 50\nmotor {second} slack 50", "12:00", 1)
  expect plan.lines()[2] == "busiest {winner} 410"
}

test "if nothing moves, the first motor is the busiest" {
  still = wall_with(["land 2s"]).replace("a b c d e f g h i j", "a a a a a a a a a a")
  expect plan_of(still, "23:59", 1) == "00:00 f 0\ntotal 0\nbusiest 1 1 1 0\nresting 96%\n"
}

test "a hold isn't rest, and the share is rounded down" {
  (hold, percent) = each(("28s", 50), ("28.01s", 49), ("58s", 0))
  expect plan_of(wall_with(["hold {hold}", "land 2s"]), "12:00", 3)
    .ends_with("resting {percent}%\n")
}

test "plan lists each minute, and a line's turns skip the times that it loses" with scenarios {
  with_designs(() => {
    write_file(
      "day",
      office + schedule_of(["12:00 noon", "11:56-12:04 every 2 wave back", "00:00-23:59 plain"]),
    )
    plan = """
      11:56 wave 603
      11:57 plain 3
      11:58 back 1280
      11:59 plain 10
      12:00 noon 2093
      12:01 plain 3
      12:02 wave 617
      12:03 plain 3
      12:04 back 1280
      12:05 plain 10
      12:06 plain 3
      total 5905
      busiest 5 1 1 654
      resting 80%

      """
    expect run_command("plan day --from 11:55 --minutes 11") == CommandResult { stdout: plan }
  })
}

test "plan follows a schedule through midnight" with scenarios {
  with_designs(() => {
    write_file(
      "night",
      office + schedule_of(["23:55-00:09 every 7 wave back", "23:58-23:57 plain plain noon"]),
    )
    plan = """
      23:55 wave 603
      23:56 plain 3
      23:57 noon 2026
      23:58 plain 10
      23:59 plain 3
      00:00 noon 2092
      00:01 plain 10
      00:02 back 1266
      00:03 plain 10
      total 6023
      busiest 5 1 2 642
      resting 76%

      """
    expect run_command("plan night --from 23:54 --minutes 9") == CommandResult { stdout: plan }
  })
}

test "on a wall of two rows, a plan names the busiest motor's own row" with scenarios {
  with_tall_stream(() => {
    expect run_command("plan tall --after a.steps --minutes 2") == CommandResult {
      stdout: "00:02 swirl 2242\n00:03 swirl 2242\ntotal 4484\nbusiest 4 2 2 276\nresting 80%\n",
    }
  })
}

test "a plan lasts a day unless it's given a length, which is a minute at least" with scenarios {
  with_designs(() => {
    day = run_command("plan small --from 12:00").stdout
    expect day.lines().size == 1443 and day.starts_with("12:01 f 10\n")
    expect run_command("plan small --from 12:00 --minutes 1").stdout.lines().size == 4

    outcome = run_command(
      each("plan small --from 12:00 --minutes 0", "plan small", "plan small --from 12:00 --after x")
    )
    expect outcome.exit_code == 2 and outcome.stdout == ""
  })
}

test "plan refuses what steps refuses, and prints nothing" with scenarios {
  (arguments, exit_code, reason) = each(
    ("idle --from 11:59", u8(1), "line 37: earlier lines take all"),
    ("hasty --from 12:00", u8(1), "dash: rejected"),
    ("hasty --after first", u8(1), "dash: rejected"),
    ("worn --after first", u8(1), "the earlier stream is for"),
    ("hasty --after first --set 03:00", u8(1), "dash: rejected"),
    ("worn --after first --set 03:00", u8(1), "the earlier stream is for"),
    ("redrawn --after first --set 03:00", u8(1), "the earlier stream doesn't end on"),
    ("small --after short", u8(1), "the earlier stream ends partway"),
    ("small --after small", u8(1), "this isn't a step stream"),
    ("small --after x", u8(2), "no such file"),
    ("x --from 12:00", u8(2), "no such file"),
  )
  with_designs(() => {
    write_file("idle", office + schedule_of(["00:00-23:59 plain", "12:00 noon"]))
    write_file("redrawn", wall_with(["land 3s"]).replace("b 10", "b 11"))
    write_file("worn", wall_with(["land 3s"]) + "motor 1 1 1 slack 6")
    write_file("short", resting_stream(samples.at("12:00"), 100, [5999]))
    expect run_command("steps small --from 12:00 -o first") == CommandResult {}

    outcome = run_command("plan {arguments}")
    expect outcome.exit_code == exit_code
      and outcome.stdout == ""
      and outcome.stderr.contains(reason)
    expect outcome == run_command("steps {arguments}")
  })
}
