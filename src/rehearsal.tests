import ./samples { at, wall_with }

fn verdict_on(text: Str) -> Verdict {
  design = Design.read(text)
  judge(design, design.flourishes[0])
}

// The farthest that a hand goes between digits is 90 steps, from a 9 to a 0, and the slack is 5.
test "a flourish is accepted up to the last step that fits" {
  expect verdict_on(wall_with(["land 1.9s"])) == :accepted(100)
  expect verdict_on(wall_with(["land 1.89s"])) == :too_fast(Shortfall {
    line: 26,
    column: 5,
    row: 1,
    due: at("00:10"),
    needed: 95,
    possible: 94,
  })
}

test "a flourish that fails only twice a day is rejected" {
  expect verdict_on(wall_with(["land 1.9s"]) + "motor 2 1 1 slack 6") == :too_fast(Shortfall {
    line: 26,
    column: 2,
    row: 1,
    due: at("10:00"),
    needed: 96,
    possible: 95,
  })
}

// The first digit goes 20 steps, from a 2 to a 0, at midnight, and otherwise 10 at most.
test "a flourish that fails only on the way to midnight is rejected" {
  expect verdict_on(wall_with(["land 1.9s"]) + "motor 1 1 1 slack 75") == :accepted(100)
  expect verdict_on(wall_with(["land 1.9s"]) + "motor 1 1 1 slack 76") == :too_fast(Shortfall {
    line: 26,
    column: 1,
    row: 1,
    due: at("00:00"),
    needed: 96,
    possible: 95,
  })
}

test "a move between two patterns is judged too" {
  expect verdict_on(wall_with(["move 5s 0", "spin 7s ccw 1", "land 5s"]))
    == :too_fast(Shortfall { line: 27, column: 1, row: 1, due: none, needed: 365, possible: 350 })
}

test "a flourish may fill the minute, and no more" {
  expect verdict_on(wall_with(["hold 10ms", "land 59.99s"])) == :accepted(4)
  expect verdict_on(wall_with(["hold 20ms", "land 59.99s"])) == :too_long
}

test "a rejection names the worn motor's own column and row" {
  two_rows = wall_with(["move 9s 0", "spin 8s cw 1", "land 9s"])
    .replace("i j\n", "i j\n  a b c d e f g h i j\n")
    .replace("  ·", "  ·\n  ·")
  verdict = verdict_on(two_rows + "motor 4 2 2 slack 41")
  expect "{verdict}"
    == "rejected: line 29 has time for 400 steps, but the dial in column 4, row 2 may need 401"
}
