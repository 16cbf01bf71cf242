import ./design { Design }
import ./hardware { Count }
import ./samples { schedule_with_fallback, wall_with }

fn moves_of(lines: [Str]) -> List<Move> { Design.read(wall_with(lines)).flourishes[0].moves }

fn mistake_in(line: Str) -> Text {
  _ = moves_of([line]) catch mistake { return mistake.message }
  "none"
}

test "each kind of move" {
  fan = Pose.pattern([[340, 5], [350, 5], [0, 5], [10, 5], [20, 5]])
  expect moves_of(["hold 10ms", "move 2.5s 10 x, 5 ccw", "spin 9s cw 1, ccw 2", "land 4s cw"]) == [
    Move { line: 26, ticks: 1, to: :old_time, ways: [:nearest, :nearest] },
    Move { line: 27, ticks: 250, to: fan, ways: [:nearest, :counterclockwise(0)] },
    Move { line: 28, ticks: 900, to: fan, ways: [:clockwise(1), :counterclockwise(2)] },
    Move { line: 29, ticks: 400, to: :new_time, ways: [:clockwise(0), :clockwise(0)] },
  ]
}

test "a spin may leave one hand still" {
  expect moves_of(["spin 9s cw 1,", "land 4s"])[0].ways == [:clockwise(1), :nearest]
}

test "a flourish that doesn't end on the time is a mistake" {
  expect mistake_in(each("", "hold 1s", "land 5s\n  move 5s 0"))
    == "'f' has to end on the time, so it needs a 'land'"
}

test "a move lasts a whole number of ticks, however long it is" {
  expect mistake_in(each("land 0s", "land -61s")) == "a move takes more than 0s"
  expect mistake_in("land 90.005s") == "90.005s isn't a whole number of ticks"
  expect mistake_in("land 15ms") == "15ms isn't a whole number of ticks"
  expect mistake_in("land soon") == "expected a time such as 2.5s, not 'soon'"
  expect mistake_in(each("land 60s", "land 61s")) == "none"
}

fn ticks_in(length: Str, tick_rate: Int) -> Length? {
  read_ticks(Line { number: 1, words: [] }, length, tick_rate) catch _ { none }
}

test "a whole number of ticks needn't be a whole number of microseconds" {
  expect ticks_in("5.0009765625s", 1024) == 5121
  expect ticks_in("1.0078125s", 32_768) == 33_024
  expect ticks_in(each("0.666666s", "0.666667s"), 3) == 2
  expect ticks_in(each("0.666665s", "0.666668s", "1.000001s", "1us"), 3) is none
}

// Fifteen places are enough for any length that can be written exactly, since 2^15 is the highest
// power of two in a tick rate.
fn in_seconds(count: Int, per_second: Int) -> Text {
  places = i128(count % per_second) * 1_000_000_000_000_000 / per_second
  "{count / per_second}.{Int(places).zero_pad(15)}s"
}

test "at any tick rate, every whole number of ticks can be written, and no half of one" (
  tick_rate: Count,
  number: u32,
) {
  ticks = Int(number) % (60 * tick_rate) + 1
  expect ticks_in(in_seconds(ticks, tick_rate), tick_rate) == ticks
  expect ticks_in(in_seconds(2 * ticks - 1, 2 * tick_rate), tick_rate) is none
}

test "words that a move would ignore are mistakes" {
  expect mistake_in("land 5s 90") == "expected a landing such as 'land 5s' or 'land 5s cw'"
  expect mistake_in(each("spin 5s", "spin 5s cw", "spin 5s 90 cw 1"))
    == "expected a spin such as 'spin 9s cw 2'"
  expect mistake_in("hold 5s cw 1") == "expected a hold such as 'hold 2s'"
  expect mistake_in("land 5s cw 1 2") == "only a number of turns can follow 'cw'"
  expect mistake_in("leap 5s") == "expected move, spin, hold or land, not 'leap'"
}

test "wherever a move has a decimal point, a comma in its place is refused as one" (
  whole: u8,
  fraction: u8,
) {
  line = each(
    "move {whole}.{fraction}s 90",
    "move 5s {whole}.{fraction}",
    "move 5s 90 - {whole}.{fraction} radius cw",
    "move 5s 90, -{whole}.{fraction} x",
    "spin {whole}.{fraction}s cw 1",
    "spin 5s cw {whole}.{fraction}",
    "hold {whole}.{fraction}s",
    "land {whole}.{fraction}s",
    "land 5s ccw, cw {whole}.{fraction}",
  )

  // A schedule that leaves the flourish a draft makes no difference.
  rest = each("", schedule_with_fallback([]))
  expect Design.read(wall_with([line.replace(".", ","), "land 5s"]) + rest) fails outline.Mistake {
    line: some(26),
    message: "a comma can't be between two digits, so write decimals with a point, or put a space after the comma",
  }
}

test "any other comma parts the two hands, and a comment may have any" {
  (line, spaced) = each(
    ("move 5s 7.5 x,90", "move 5s 7.5 x, 90"),
    ("move 5s 90,-90", "move 5s 90, -90"),
    ("move 5s 90 ,270", "move 5s 90, 270"),
    ("spin 5s cw 1,ccw 1", "spin 5s cw 1, ccw 1"),
    ("move 5s 90, 270  # not 90,270", "move 5s 90, 270"),
  )
  expect moves_of([line, "land 5s"]) == moves_of([spaced, "land 5s"])
}

test "an angle that overflows is a mistake" {
  expect mistake_in("move 5s 1e308 x") == "this angle is too large to work out"
}
