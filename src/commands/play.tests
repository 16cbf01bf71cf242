import tasks
import server/scenarios { CommandResult, move_clock, run_command, start_command, write_file }
import ../main { with_designs }
import ../samples { office, office_week, schedule_of }

test "play draws the stream's frames as their times come" with scenarios {
  with_designs(() => {
    expect run_command("steps small --from 09:59 -o stream") == CommandResult {}
    on_the_minute = run_command("frames stream --format braille --at 60s").stdout

    process = start_command("play small --from 09:59", has_terminal: true)
    _ = tasks.sleep(60.02s)
    expect process.stdout().ends_with(on_the_minute)
    _ = tasks.sleep(1s)
    expect process.stdout().ends_with("10:00:01.000\n")
    process.signal(:term)
    expect process.wait_for_exit(1s) == 143
  })
}

test "play follows the schedule" with scenarios {
  with_designs(() => {
    write_file("week", office_week("22:01"))
    write_file("always", office + schedule_of(["00:00-23:59 noon"]))
    expect run_command("steps always --from 11:59 -o stream") == CommandResult {}
    mid_spin = run_command("frames stream --format braille --at 32s").stdout

    process = start_command("play week --from 11:59", has_terminal: true)
    _ = tasks.sleep(32.02s)
    expect process.stdout().ends_with(mid_spin)
    process.signal(:term)
    expect process.wait_for_exit(1s) == 143
  })
}

fn sleep_until_midnight_utc() {
  _ = tasks.sleep(24h - Duration.from_ms(Clock.now().ms() % 24h.ms()))
}

test "play joins the local time partway through a minute" with scenarios {
  with_designs(() => {
    sleep_until_midnight_utc()
    _ = tasks.sleep(20s)
    process = start_command("TZ=JST-9 play small", has_terminal: true)
    _ = tasks.sleep(1.02s)
    expect process.stdout().ends_with("09:00:21.000\n")
    expect not process.stdout().contains("09:00:19.000")
    process.signal(:term)
    expect process.wait_for_exit(1s) == 143
  })
}

test "play follows a jump of the local clock when its minute ends" with scenarios {
  (jump, time, restarts) = each(
    (0s, "09:01:01", 0),
    (1h, "10:01:01", 1),
    (-1h, "08:01:01", 1),
    (30s, "09:01:31", 1),
    (-30s, "09:00:31", 1),
    (1s, "09:01:02", 1),
  )
  with_designs(() => {
    sleep_until_midnight_utc()
    _ = tasks.sleep(57s)
    process = start_command("TZ=JST-9 play small", has_terminal: true)
    _ = tasks.sleep(1.02s)
    move_clock(jump)
    _ = tasks.sleep(1s)
    expect process.stdout().lines().last() == "09:00:59.000"
    _ = tasks.sleep(2s)
    expect process.stdout().lines().last() == "{time}.000"
    expect process.stdout().count("\u{1b}[2J") == 1 + restarts
    process.signal(:term)
    expect process.wait_for_exit(1s) == 143

    // The hands have jumped too, and not just the line below them.
    expect run_command("steps small --from {time[..5]} -o stream") == CommandResult {}
    drawing = run_command("frames stream --format braille --at {time[6..]}s").stdout
    expect drawing.ends_with("{time}.000\n") and process.stdout().ends_with(drawing)
  })
}

test "play needs a terminal, and a design that's accepted" with scenarios {
  with_designs(() => {
    expect run_command("play lobby") == CommandResult {
      exit_code: 1,
      stderr: "clocks: this wall needs a terminal of 78 columns and 20 lines\n",
    }

    expect run_command("play hasty", has_terminal: true).exit_code == 1
  })
}

test "play needs room for the wall and the cursor, and no more" with scenarios {
  with_designs(() => {
    (columns, lines, fits) = each((30, 5, true), (29, 5, false), (30, 4, false))
    process = start_command("play small --from 12:00", has_terminal: true)
    process.resize(columns, lines)
    _ = tasks.sleep(1s)
    if fits { process.signal(:term) }
    expect process.wait_for_exit(1s) == if fits { 143 } else { 1 }
  })
}
