// Runs the real main on a simulated machine. Each command's own tests are in commands/.
import server/scenarios { CommandResult, run_command, write_file }
import ./design { Design }
import ./hardware { Count }
import ./minute { Minute }
import ./samples {
  flourish_of, lobby, office_wall, plain_flourish, schedule_of, tall_office, wall_with,
}
import ./show { Show }
import ./wall { Setup }

// The machine starts with the designs `lobby`, `small`, `hasty`, which has a flourish that's too
// fast, and `typo`, which can't be read.
pub fn with_designs(scene: fn()) {
  small = wall_with(["land 2s"])
  hasty = small + flourish_of("dash", ["land 1s"])
  scenarios.run(
    main,
    autostart: false,
    files: [("lobby", lobby), ("small", small), ("hasty", hasty), ("typo", "\nstep 720")],
    scene,
  )
}

// The office's wall, with three flourishes and no schedule.
fn summer_turns() -> Text {
  office_wall
    + plain_flourish
    + flourish_of("wave", ["hold 1s", "spin 10s cw 1", "land 4s cw"])
    + flourish_of("back", ["move 5s 90, 270", "land 4s ccw"])
}

// Adds the designs `turns` and `summer`, and the stream `night`, which ends on 01:59.
pub fn with_night(scene: fn()) {
  with_designs(() => {
    write_file("turns", summer_turns())
    write_file(
      "summer",
      summer_turns() + schedule_of(["03:00 wave", "03:02 back", "00:00-23:59 plain"]),
    )
    expect run_command("steps summer --from 01:57 --minutes 2 --out night") == CommandResult {}
    scene()
  })
}

// Adds the design `tall`, and its stream `a.steps`, which runs from 23:59 to 00:01.
pub fn with_tall_stream(scene: fn()) {
  with_designs(() => {
    write_file("tall", tall_office())
    expect run_command("steps tall --from 23:59 --minutes 2 --out a.steps") == CommandResult {}
    scene()
  })
}

// Returns a stream in which the small wall only rests, for each of these numbers of ticks.
pub fn resting_stream(start: Minute, tick_rate: Count, rests: [Size]) -> List<u8> {
  setup = Setup { ..Show(Design.read(wall_with(["land 2s"])), start).setup(), tick_rate }
  var bytes = List<u8>()
  var writer = stream.Writer.start(setup, more => bytes.extend(more))
  for ticks in rests { writer.write(:rest(ticks), more => bytes.extend(more)) }
  writer.finish(more => bytes.extend(more))
  bytes
}

test "the help of steps and of plan begins with the same three options" with scenarios {
  steps = """
    usage: clocks steps [options] DESIGN
    write the stream of pulses for the motors
      --from HH:MM    the time that the wall shows at the start
      --after PATH    or an earlier stream, to start exactly where it ends
      --set HH:MM     with --after, the time that the first minute lands on
      --minutes N     how long the stream lasts (at least 0) (1 by default)
      -o, --out PATH  where to write it, if not to standard output
      -h, --help

    """
  plan = """
    usage: clocks plan [options] DESIGN
    list each minute's flourish, and what it costs the motors
      --from HH:MM  the time that the wall shows at the start
      --after PATH  or an earlier stream, to start exactly where it ends
      --set HH:MM   with --after, the time that the first minute lands on
      --minutes N   how long the plan lasts (at least 1) (1440 by default)
      -h, --help

    """
  with_designs(() => {
    expect run_command("steps --help") == CommandResult { stdout: steps }
    expect run_command("plan --help") == CommandResult { stdout: plan }
  })
}
