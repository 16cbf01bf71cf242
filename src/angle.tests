import server/scenarios { CommandResult, run_command, write_file }
import ./face { Face }
import ./flourish { Flourish }
import ./hardware { Grid, Hardware }
import ./main { with_designs }
import ./outline { Outline }
import ./samples { at, flourish_of, lobby, office_wall, schedule_of, small_wall }

fn step_of(degrees: Str, circle: Circle) -> Position {
  Angle.of_degrees(Number.read(Line { number: 1, words: [] }, degrees)).nearest_step(circle)
}

test "an angle is rounded to a step within one turn" {
  expect ["90", "-90", "450", "1", "359.9"].map(degrees => step_of(degrees, 200))
    == [50, 150, 50, 1, 0]
}

test "on any circle, a step is within half a step of its angle" (tenths: i16, circle: Circle) {
  // This counts in 3,600ths of a step, so it's exact.
  error = 3600 * Int(step_of("{tenths}e-1", circle)) - Int(tenths) * circle
  expect (error + 1800).floor_mod(3600 * circle) <= 3600
}

test "an angle that's halfway goes to the clockwise step, and one that's a hair short doesn't" {
  expect ["63.75", "-0.25", "359.75", "-296.25", "-0.75"].map(degrees => step_of(degrees, 720))
    == [128, 0, 0, 128, 719]
  expect step_of("63.749999999999999999999999", 720) == 127
  expect step_of("-0.250000000000000000000001", 720) == 719
  expect step_of("0.0054931640625", 32_768) == 1
}

test "a number is the same in any of its forms, up to the last place that's kept" {
  (tiny, same) = ("0.0000000000000000000000009", "63.7500000000000000000000009")
  expect step_of(
    each("+63.75", "063.750", ".6375E+2", "6375.e-000000000000000000000002", same),
    720,
  ) == 128
  expect step_of(each("0", "-0", "0e999999999999999999999", "-1e-999999999999", tiny), 720) == 0
  expect step_of("360000000000000000000000000063.75", 720) == 128
  expect step_of("1e308", 360) == 280
}

// The remaining tests follow an angle from a design's text to the step that a hand is sent to.

// A number of up to 100,000, in thousandths.
type Written = Int where -100_000_000 <= it <= 100_000_000

// The model counts in ten-thousandths, since a dial may be half a dial from the middle.
const turn = 3_600_000

fn decimal(count: Int) -> Text {
  "{if count < 0 { "-" } else { "" }}{count.abs() / 10_000}.{(count.abs() % 10_000).zero_pad(4)}"
}

// The nearest step, or of two that are as near, the clockwise one.
fn model_step(count: Int, circle: Circle) -> u16 {
  (before, past) = (count.floor_mod(turn) * circle / turn, count.floor_mod(turn) * circle % turn)
  u16(if past < turn - past { before } else { (before + 1) % circle })
}

// An angle that's halfway from a step to the next, or as near as four places get.
fn halfway(step: Int, circle: Circle) -> Int { (2 * step + 1) * turn / (2 * circle) }

// The step that `move 5s SUM` sends each dial to.
fn steps_of(sum: Str, grid: Grid, circle: Circle) -> List<u16> {
  motors = Hardware { circle, tick_rate: 1, top_speed: 1, hands: :distinct, slack: [] }
  section = Outline.read(flourish_of("f", ["move 5s {sum}", "land 5s"])).only(:flourish)
  :pattern(shapes) = Flourish.read(section, grid, motors).moves[0].to else panic("it's a move")
  shapes.map(shape => shape[0])
}

fn step_of_shape(degrees: Str, circle: Circle) -> u16 {
  sections = Outline.read(small_wall.replace("shape a 0", "shape a {degrees}"))
  Face.read(sections, circle).spell(at("00:00"))[0][0]
}

test "a number gets its nearest step, or the clockwise one, in a shape and in a move" (
  step: i16,
  drawn: Circle,
) {
  circle = each(720, 1000, drawn)
  count = halfway(step, circle) + each(-1, 0, 1)
  expect step_of_shape(decimal(count), circle) == model_step(count, circle)
  expect steps_of(decimal(count), Grid { columns: 1, rows: 1 }, circle)
    == [model_step(count, circle)]
}

// Where a dial is, in halves. A radius or a bearing that no decimal gives exactly is left out.
table Spot     | columns: Int | rows: Int | dial: Int | x: Int | y: Int | radius: Int? | bearing: Int? {
  middle       | 3            | 3         | 4         | 0      | 0      | 0            | 0
  below        | 1            | 4         | 3         | 0      | -3     | 3            | 360
  left         | 7            | 1         | 0         | -6     | 0      | 6            | 540
  top_right    | 4            | 4         | 3         | 3      | 3      | none         | 90
  bottom_right | 7            | 7         | 48        | 6      | -6     | none         | 270
  bottom_left  | 2            | 2         | 2         | -1     | -1     | none         | 450
  top_left     | 6            | 6         | 0         | -5     | 5      | none         | 630
  three_four   | 4            | 5         | 0         | -3     | 4      | 5            | none
  lobby        | 13           | 6         | 54        | -8     | -3     | none         | none
}

test "a sum gets its nearest step, or the clockwise one, wherever its dial is" (
  factors: [Written; 4],
  step: i16,
  drawn: Circle,
) {
  (spot, circle) = (each(Spot.all), each(720, drawn))
  var sum = "", total = 0
  names = ["x", "y", "radius", "bearing"]
  for i, value in [some(spot.x), some(spot.y), spot.radius, spot.bearing] {
    halves = value else continue
    sum.add("{decimal(10 * factors[i])} {names[i]} + ")
    total += 5 * factors[i] * halves
  }

  count = halfway(step, circle) + each(-1, 0)
  grid = Grid { columns: spot.columns, rows: spot.rows }
  expect steps_of(sum + decimal(count - total), grid, circle)[spot.dial]
    == model_step(count, circle)
}

test "reordering a sum, adding whole turns or adding terms that cancel changes no step" (
  slopes: [i8; 2],
  others: [Written; 2],
  turns: i8,
) {
  (x, y) = ("{decimal(1000 * Int(slopes[0]))} x", "{decimal(1000 * Int(slopes[1]))} y")
  (a, b) = (10 * others[0], 10 * others[1])
  name = each("", "x", "radius", "bearing")
  grid = Grid { columns: 13, rows: 6 }
  steps = steps_of("90 + {x} + {y}", grid, 720)
  expect steps_of("{y} + {x} + {360 * Int(turns)} + 90", grid, 720) == steps
  expect steps_of(
    "{decimal(a)} {name} + {x} - {decimal(a + b)} {name} + 90 + {y} + {decimal(b)} {name}",
    grid,
    720,
  ) == steps
}

// Adds the design `ties`, whose second move has the first's angles in other words, and the stream
// `first`. Several of those angles are halfway between two steps.
fn with_halfway_stream(scene: fn()) {
  moves = [
    "move 5s 32.6 + 0.4 x + 90, 6 x - 3",
    "move 5s 90 + 0.4 x - 360 + 32.6 cw, 357 + 6 x cw",
    "land 5s",
  ]
  with_designs(() => {
    write_file("ties", office_wall + flourish_of("f", moves))
    expect run_command("steps ties --from 01:58 --out first") == CommandResult {}
    scene()
  })
}

test "a stream takes each halfway angle to the clockwise step" with scenarios {
  with_halfway_stream(() => {
    expect run_command("frames first --at 55s")
      == CommandResult { stdout: "01:58:55.000 58 20 59 20 20 0 1 21 21 2\n" }
  })
}

test "a plan after a stream of halfway angles counts no stray turn" with scenarios {
  with_halfway_stream(() => {
    expect run_command("plan ties --after first --minutes 1")
      == CommandResult { stdout: "02:00 f 203\ntotal 203\nbusiest 3 1 1 44\nresting 75%\n" }
  })
}

test "no dial turns to reach an angle that it's already on" with scenarios {
  (first, second) =
    each(("90 + 3.6 x + 7.9 y", "3.6 x + 7.9 y + 90"), ("6.6 x + 8.7 y", "6.6 x + 8.7 y - 360"))
  with_designs(() => {
    // The schedule leaves the lobby's own flourishes as drafts.
    start = lobby + schedule_of(["00:00-23:59 f"])
    write_file("still", start + flourish_of("f", ["move 5s {first}", "hold 1s", "land 5s"]))
    write_file(
      "again",
      start + flourish_of("f", ["move 5s {first}", "move 1s {second} ccw", "land 5s"]),
    )
    still = run_command("plan still --from 00:00 --minutes 1")
    expect still.exit_code == 0 and run_command("plan again --from 00:00 --minutes 1") == still
  })
}
