// These tests run the real main on a simulated machine.
import server/scenarios { CommandResult, run_command }
import ./samples { lobby, wall_with }

fn with_designs(scene: fn()) {
  small = wall_with(["land 2s"])
  hasty = small + "flourish dash\n  land 1s\n"
  scenarios.run(
    main,
    autostart: false,
    files: [("lobby", lobby), ("small", small), ("hasty", hasty), ("typo", "\nstep 720")],
    scene,
  )
}

test "check gives a verdict on each flourish" with scenarios {
  with_designs(() => {
    expect run_command("check lobby").exit_code == 0
    expect run_command("check hasty") == CommandResult {
      exit_code: 1,
      stdout: "f: accepted, and uses up to 95% of a motor's steps\n"
        + "dash: rejected: line 28 has time for 50 steps, but the dial in column 5, row 1 "
        + "may need 95 on the way to 00:10\n",
    }
  })
}

test "a design that's wrong or missing is reported" with scenarios {
  with_designs(() => {
    expect run_command("check typo")
      == CommandResult { exit_code: 1, stderr: "clocks: line 2: unknown keyword 'step'\n" }
    expect run_command("check x")
      == CommandResult { exit_code: 2, stderr: "clocks: \"x\": no such file or folder\n" }
  })
}

test "a damaged design is judged or refused, and never panics" (position: u16, new_byte: u8?) {
  var bytes = wall_with(["move 5s 9 + 2 x, y cw", "spin 9s cw 1", "land 5s"]).into_bytes()
  index = Int(position) % bytes.size
  if new_byte is some(byte) { bytes[index] = byte } else { bytes.truncate(index) }
  design = Design.read(bytes.utf8_lossy()) catch _ { return }
  _ = rehearsal.judge(design, design.flourishes[0])
}
