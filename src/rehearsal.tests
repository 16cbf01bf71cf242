import ./samples { at, flourish_of, schedule_with_fallback, two_row_wall, wall_with }

fn verdict_on(text: Str) -> Verdict {
  design = Design.read(text)
  judge(design, 0)
}

// The farthest that a hand goes between digits is 90 steps, from a 9 to a 0, and the slack is 5.
test "a flourish is accepted up to the last step that fits" {
  expect verdict_on(wall_with(["land 1.9s"])) == :accepted(100)
  expect verdict_on(wall_with(["land 1.89s"])) == :too_fast(Shortfall {
    line: 26,
    column: 5,
    row: 1,
    due: at("00:10"),
    needed: 95,
    possible: 94,
  })
}

test "a flourish that fails only twice a day is rejected" {
  expect verdict_on(wall_with(["land 1.9s"]) + "motor 2 1 1 slack 6") == :too_fast(Shortfall {
    line: 26,
    column: 2,
    row: 1,
    due: at("10:00"),
    needed: 96,
    possible: 95,
  })
}

// The first digit goes 20 steps, from a 2 to a 0, at midnight, and otherwise 10 at most.
test "a flourish that fails only on the way to midnight is rejected" {
  expect verdict_on(wall_with(["land 1.9s"]) + "motor 1 1 1 slack 75") == :accepted(100)
  expect verdict_on(wall_with(["land 1.9s"]) + "motor 1 1 1 slack 76") == :too_fast(Shortfall {
    line: 26,
    column: 1,
    row: 1,
    due: at("00:00"),
    needed: 96,
    possible: 95,
  })
}

test "a move between two patterns is judged too" {
  expect verdict_on(wall_with(["move 5s 0", "spin 7s ccw 1", "land 5s"]))
    == :too_fast(Shortfall { line: 27, column: 1, row: 1, due: none, needed: 365, possible: 350 })
}

test "a flourish may fill the minute, and no more" {
  expect verdict_on(wall_with(["hold 10ms", "land 59.99s"])) == :accepted(4)
  expect verdict_on(wall_with(["hold 20ms", "land 59.99s"])) == :too_long
}

test "a rejection names the worn motor's own column and row" {
  two_rows = two_row_wall + flourish_of("f", ["move 9s 0", "spin 8s cw 1", "land 9s"])
  verdict = verdict_on(two_rows + "motor 4 2 2 slack 41")
  expect "{verdict}"
    == "rejected: line 29 has time for 400 steps, but the dial in column 4, row 2 may need 401"
}

// The verdict on a flourish that lands on just these times.
fn verdict_at(times: Str, moves: [Str]) -> Verdict {
  verdict_on(wall_with(moves) + schedule_with_fallback(["{times} f"]))
}

// The last digit goes 10 steps, except on the way to a 0.
test "with a schedule, a flourish is judged on just the times that it lands on" {
  expect verdict_at("12:01-12:09", ["land 0.3s"]) == :accepted(100)
  expect verdict_at("12:01-12:09", ["land 1.9s"]) == :accepted(16)

  (times, due) = each(("12:01-12:10", "12:10"), ("12:10-12:19", "12:10"), ("23:51-00:01", "00:00"))
  expect verdict_at(times, ["land 0.3s"])
    == :too_fast(Shortfall { line: 26, column: 5, row: 1, due: at(due), needed: 95, possible: 15 })
}

test "a flourish with a single time is still judged on its length and its patterns" {
  expect verdict_at("12:00", ["hold 20ms", "land 59.99s"]) == :too_long
  expect verdict_at("12:00", ["move 5s 0", "spin 7s ccw 1", "land 5s"])
    == :too_fast(Shortfall { line: 27, column: 1, row: 1, due: none, needed: 365, possible: 350 })
}

test "a flourish whose turn never comes isn't judged" {
  expect verdict_at("12:00 g", ["hold 60s", "land 10ms"]) == :not_scheduled
  expect verdict_at("12:00-12:01 g", ["hold 60s", "land 10ms"]) == :too_long
}

test "without a schedule, a flourish is judged even when it isn't its turn" {
  // The first of two never lands on a time that ends in 0.
  expect verdict_on(wall_with(["land 0.3s"]) + flourish_of("g", ["land 2s"])) is :too_fast(_)
}

// The hundredths of a second in a move, up to the 36,000 years that a time can be.
type Hundredths = Int where 1 <= it <= (1 << 60) / 10_000

test "only a flourish's whole length counts against it, however its moves share that out" (
  lengths: List<Hundredths>,
  landing: Hundredths,
) {
  moves = lengths.map(length => "hold {10 * length}ms") + ["land {10 * landing}ms"]
  lines = moves.map(move => move[..])
  is_too_long = lengths.sum(length => i128(length)) + landing > 6000
  expect (verdict_on(wall_with(lines)) == :too_long) == is_too_long
  expect (verdict_at("12:00", lines) == :too_long) == is_too_long
  expect verdict_at("12:00 g", lines) == :not_scheduled
}

test "the longest moves at the highest tick rate are still just too long" {
  text = wall_with(List.filled(1000, "land 36000y")).replace("ticks 100", "ticks 65535")
  expect verdict_on(text) == :too_long
}
