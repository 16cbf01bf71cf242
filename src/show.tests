import ./samples {
  at, flourish_of, lobby, schedule_of, schedule_with_fallback, small_wall, wall_with,
}
import ./wall { Wall }

// The small wall's hands at this many minutes past midnight, worked out without its design.
fn small_wall_hands(minutes: Int) -> List<List<u16>> {
  (hour, minute) = (minutes / 60 % 24, minutes % 60)
  var dials =
    [hour / 10, hour % 10, minute / 10, minute % 10].map(digit => copy [u16(10 * digit), 180][..])
  dials.insert(2, [225, 225])
  dials
}

fn run_on(edit show: Show, edit wall: Wall) {
  show.run_minute(burst => wall.run(burst, 0, burst.ticks()))
}

fn expect_time_every_minute(take show: Show, minutes: Int) {
  var wall = Wall(show.setup())
  for elapsed in 1..=minutes {
    run_on(edit show, edit wall)
    is_distinct = show.design.hardware.hands is :distinct
    expect wall.ticks == elapsed * 60 * wall.start.tick_rate
    expect wall.positions()
        .chunks(2)
        .map(hands => if is_distinct { copy hands } else { hands.sorted() })
      == small_wall_hands(wall.start.minute.since_midnight + elapsed)
  }
}

test "a design with a rejected flourish has no show" {
  design = Design.read(wall_with(["land 2s"]) + flourish_of("dash", ["land 1s"]))
  expect Show(design, at("12:00")) fails Rejection { flourish: "dash", set_from: none, .. }
}

test "hours of reversing through slack leave no error" {
  design = Design.read(wall_with(["move 4s 40 x, 7", "move 1s 40 x - 2, 9", "land 4s"]))
  expect_time_every_minute(Show(design, at("22:30")), 180)
}

table SampleWay    | words: Str {
  nearest          | ""
  clockwise        | "cw"
  counterclockwise | "ccw"
  extra_turn       | "ccw 1"
}

data SampleMove { first: u8, second: u8, slope: i8, ways: [SampleWay; 2] }

// The small wall with two moves and a landing, all of one length. Its last motor is the worn one.
fn sample_design(
  moves: [SampleMove; 2],
  landing: [SampleWay; 2],
  hands: dial.Hands,
  worn_slack: u8,
  length: Str,
  rest: Str = "",
) -> Design {
  lines = moves.map(move => {
    [first_way, second_way] = move.ways
    "move {length} {move.first} + {move.slope} x {first_way.words}, {move.second} {second_way.words}"
  })

  text = wall_with([lines[0], lines[1], "land {length} {landing[0].words}, {landing[1].words}"])
  Design.read(
    text.replace("interchangeable", hands.name) + "motor 5 1 2 slack {worn_slack}\n{rest}"
  )
}

// Gives each move the fewest ticks that its rehearsal accepts, so any need that it overlooked
// shows.
fn tighten(edit design: Design) {
  while rehearsal.judge(design, 0) is :too_fast(shortfall) { make_up(edit design, shortfall) }
}

// Does the same for one leg.
fn tighten_on(edit design: Design, leg: Leg) {
  while rehearsal.judge_on(design, 0, [leg]) is :too_fast(shortfall) {
    make_up(edit design, shortfall)
  }
}

fn make_up(edit design: Design, shortfall: rehearsal.Shortfall) {
  for edit move in design.flourishes[0].moves {
    if move.line == shortfall.line { move.ticks = shortfall.needed * design.hardware.pulse_gap() }
  }
}

test "any accepted flourish lands exactly on the minute" (
  moves: [SampleMove; 2],
  landing: [SampleWay; 2],
  hands: dial.Hands,
  worn_slack: u8,
  start: Minute,
) {
  var design = sample_design(moves, landing, hands, worn_slack, "10ms")
  tighten(edit design)
  expect_time_every_minute(Show(design, start), 3)
}

test "a flourish that only just fits its own times lands exactly, and so do its neighbors" (
  moves: [SampleMove; 2],
  landing: [SampleWay; 2],
  hands: dial.Hands,
  worn_slack: u8,
  start: Minute,
) {
  rest_of_design =
    schedule_with_fallback(["{start.plus(2)}-{start.plus(4)} every 2 f"], "land 30s ccw")
  var design = sample_design(moves, landing, hands, worn_slack, "10ms", rest_of_design)
  tighten(edit design)
  expect_time_every_minute(Show(design, start), 5)
}

test "a jump that's accepted lands exactly, however tight its flourish is" (
  moves: [SampleMove; 2],
  landing: [SampleWay; 2],
  hands: dial.Hands,
  worn_slack: u8,
  start: Minute,
  time: Minute,
) {
  rest_of_design = schedule_with_fallback(["{time} f"], "land 30s ccw")
  var design = sample_design(moves, landing, hands, worn_slack, "10ms", rest_of_design)
  tighten(edit design)
  tighten_on(edit design, Leg { from: start.next(), to: time })

  // The first minute leaves some hands traded, and some gears reversed.
  var show = Show(design, start)
  show.skip_minute()
  before = show.setup()
  show.set_time(time)
  expect show.setup() == Setup { ..before, minute: time.plus(1439) }
  expect_time_every_minute(show, 2)
}

// The last digit goes 10 steps from one time to the next, but 20 from a 3 to a 5. The slack is 5.
test "a jump is accepted up to the last step that fits, and a refusal changes nothing" {
  text = wall_with(["land 0.5s"]) + schedule_with_fallback(["12:05 f"])
  var show = Show(Design.read(text), at("12:03"))
  show.set_time(at("12:05"))
  expect_time_every_minute(show, 2)

  var hasty = Show(Design.read(text.replace("0.5s", "0.49s")), at("12:03"))
  before = hasty.setup()
  expect hasty.set_time(at("12:05")) fails Rejection {
    flourish: "f",
    verdict: :too_fast(rehearsal.Shortfall { line: 26, column: 5, needed: 25, possible: 24, .. }),
    set_from: some(_),
  }

  expect hasty.setup() == before
}

test "a jump is judged on the move that leaves the old digits, even if that isn't its landing" {
  text = wall_with(["hold 1s", "move 2s 0, 180", "land 9s"]).replace("225 225", "0 180")
    + "motor 5 1 1 slack 50\n"
    + schedule_with_fallback(["12:01 f"], "land 9s")
  var show = Show(Design.read(text), at("12:06"))
  expect show.set_time(at("12:01")) fails Rejection {
    verdict: :too_fast(rehearsal.Shortfall { line: 27, needed: 110, possible: 100, .. }),
    set_from: some(_),
    ..,
  }
}

test "after the time is set, a hold or a spin keeps the old digits, and then the new ones" {
  keep = each("hold 10s", "spin 10s cw 1")
  var show = Show(Design.read(wall_with([keep, "land 10s", keep, "land 10s"])), at("01:59"))
  show.set_time(at("03:00"))
  var wall = Wall(show.setup()), seen = Map<Int, List<u16>>()
  show.run_minute(burst => {
    wall.run(burst, 0, burst.ticks())
    seen[wall.ticks] = wall.positions()
  })

  for (tick, time) in [(2000, "01:59"), (3000, "01:59"), (4000, "03:00"), (5000, "03:00")] {
    expect seen.get(tick) == small_wall_hands(at(time).since_midnight).flat_map(hands => hands)
  }
}

// Returns each motor's pulses in each third of a minute, counting counterclockwise ones as
// negative.
fn pulses_by_third(edit show: Show) -> [[Int; 10]; 3] {
  var sent = [[0; 10]; 3], tick = 0
  show.run_minute(burst => match burst {
    :rest(ticks) => tick += ticks
    :pulses(_, directions, rows) => for row in rows.chunks(4) {
      for motor in 0..10 {
        if not stepper.has_bit(row, motor) { continue }
        sent[tick / 2000][motor] += if stepper.has_bit(directions, motor) { 1 } else { -1 }
      }

      tick += 1
    }
  })

  sent
}

fn plain_travel(from: Int, to: Int, way: SampleWay) -> Int {
  (ahead, behind) = ((to - from).floor_mod(360), (from - to).floor_mod(360))
  match way {
    :nearest => if ahead <= behind { ahead } else { -behind }
    :clockwise => ahead
    :counterclockwise => -behind
    :extra_turn => -behind - 360
  }
}

// A model of one dial, written from the rules in README.md and NOTES.md.
data PlainDial { at: [Int; 2], slack: [Int; 2], last_sign: [Int; 2] = [1, 1] }

// Returns each motor's pulses.
fn PlainDial.go(edit self, to: [Int; 2], ways: [SampleWay; 2], hands: dial.Hands) -> [Int; 2] {
  pairings = List.filled_by(if hands is :distinct { 1 } else { 2 }, k => {
    [plain_travel(@at[0], to[k], ways[k]), plain_travel(@at[1], to[1 - k], ways[1 - k])]
  })

  best = pairings.sorted_by(([a, b]) => (a.abs() + b.abs(), max(a.abs(), b.abs())))[0]
  var pulses = best
  for hand, travel in best {
    @at[hand] += travel
    if travel * @last_sign[hand] < 0 {
      @last_sign[hand] = travel.sign()
      pulses[hand] += travel.sign() * @slack[hand]
    }
  }

  pulses
}

test "each motor gets the pulses that a model works out from the designer's numbers" (
  moves: [SampleMove; 2],
  landing: [SampleWay; 2],
  hands: dial.Hands,
  worn_slack: u8,
  start: Minute,
  new_time: Minute?,
) {
  var show = Show(sample_design(moves, landing, hands, worn_slack, "20s"), start)
  var dials = small_wall_hands(start.since_midnight)
    .map(shape => PlainDial { at: [shape[0], shape[1]], slack: [5, 5] })
  dials[4].slack[1] = worn_slack

  if new_time is some(time) { show.set_time(time) }
  first_landing = new_time?.since_midnight else (start.since_midnight + 1)
  for landed in 0..2 {
    digits = small_wall_hands(first_landing + landed)
    for third, sent in pulses_by_third(edit show) {
      for column in 0..5 {
        expected = if moves.get(third) is some(move) {
          angle = Int(move.first) + Int(move.slope) * (column - 2)
          dials[column].go([angle, move.second], move.ways, hands)
        } else {
          dials[column].go([digits[column][0], digits[column][1]], landing, hands)
        }

        expect [sent[2 * column], sent[2 * column + 1]] == expected
      }
    }
  }
}

test "counting a minute gives each motor's pulses, and leaves the show as running it would" (
  moves: [SampleMove; 2],
  landing: [SampleWay; 2],
  hands: dial.Hands,
  worn_slack: u8,
  start: Minute,
  new_time: Minute?,
) {
  rest_of_design = flourish_of("g", ["land 15s cw"]) + schedule_of(["00:00-23:59 f f g"])
  var running = Show(sample_design(moves, landing, hands, worn_slack, "20s", rest_of_design), start)
  if new_time is some(time) { running.set_time(time) }
  var counting = copy running
  for _ in 0..3 {
    thirds = pulses_by_third(edit running)
    cost = counting.count_minute()
    expect cost.pulses == List.filled_by(10, motor => thirds.sum(sent => sent[motor].abs()))
    expect cost.rest == if cost.flourish == "f" { 0 } else { 4500 }
    expect counting.setup() == running.setup()
  }
}

test "the wall shows the pattern that the designer wrote" {
  var show = Show(Design.read(wall_with(["move 20s 100 + 10 x, 200", "land 40s"])), at("12:00"))
  var wall = Wall(show.setup()), shown = List<u16>()
  show.run_minute(burst => {
    wall.run(burst, 0, burst.ticks())
    if wall.ticks == 2000 { shown = wall.positions() }
  })

  expect shown == [80, 200, 90, 200, 100, 200, 110, 200, 120, 200]
}

test "in a spin, each hand turns its own way" {
  var show = Show(Design.read(wall_with(["spin 20s cw 2, ccw 2", "land 20s"])), at("12:00"))
  expect pulses_by_third(edit show)[1] == [720, -725, 720, -725, 720, -725, 720, -725, 720, -725]
}

test "flourishes take turns, and begin again with the first at midnight" {
  var text = copy small_wall
  for degrees in 1..=7 {
    text.add(flourish_of("f", ["move 20s 225, {225 + degrees}", "land 40s"]))
  }

  var show = Show(Design.read(text.replace("slack 5", "slack 0")), at("23:54"))

  // Motor 5 is the colon's second hand, which each flourish moves by its own number.
  expect List.filled_by(8, _ => pulses_by_third(edit show)[0][5]) == [7, 1, 2, 3, 4, 5, 1, 2]
}

test "a schedule gives each time its flourish, wherever the show starts" {
  var text = small_wall + schedule_of(["00:00 f3", "23:57-00:03 every 2 f1 f2", "00:00-23:59 f4"])
  for degrees in 1..=4 {
    text.add(flourish_of("f{degrees}", ["move 20s 225, {225 + degrees}", "land 40s"]))
  }

  // These are the flourishes that land on 23:56 to 00:04.
  turns = [4, 1, 4, 2, 3, 1, 4, 2, 4]
  skipped = each(0..9)
  var show = Show(Design.read(text.replace("slack 5", "slack 0")), at("23:55").plus(skipped))
  expect List.filled_by(9 - skipped, _ => pulses_by_third(edit show)[0][5]) == turns[skipped..]
}

test "in the lobby, no motor is too fast, and all that move in a landing end on its last tick" {
  var show = Show(Design.read(lobby), at("09:58"))
  var tick = 0, last_pulse = List.filled(156, 0)
  for landing_ticks in [5000, 8000, 6000, 6000] {
    var shortest_gap = 60_000
    show.run_minute(burst => match burst {
      :rest(ticks) => tick += ticks
      :pulses(_, _, rows) => for row in rows.chunks(20) {
        tick += 1
        for motor in 0..156 {
          if not stepper.has_bit(row, motor) { continue }
          shortest_gap = min(shortest_gap, tick - last_pulse[motor])
          last_pulse[motor] = tick
        }
      }
    })

    expect shortest_gap >= 4
    expect last_pulse.all(last => last == tick or last <= tick - landing_ticks)
    expect last_pulse.count(last => last == tick) > 140
  }
}

test "a minute whose output fails leaves the show as it was" {
  var show = Show(Design.read(wall_with(["move 30s 300", "land 30s"])), at("12:00"))
  before = show.setup()
  expect show.run_minute(_ => fail NoAnswer {}) fails NoAnswer
  expect show.setup() == before
}

test "a show resumes only on its own hardware and digits" {
  text = wall_with(["land 2s"])
  var setup = Show(Design.read(text), at("12:00")).setup()
  setup.motors.swap(0, 1)
  expect Show.resume(Design.read(text), setup).setup() == setup

  (before, after, mismatch) = each(
    ("slack 5", "slack 4", Mismatch.hardware),
    ("steps 360", "steps 361", Mismatch.hardware),
    ("HH:MM", "HHMM", Mismatch.hardware),
    ("b 10", "b 11", Mismatch.face),
    ("interchangeable", "distinct", Mismatch.face),
  )
  design = Design.read(text.replace(before, after))
  _ = Show.resume(design, setup) catch Mismatch(found) {
    expect found == mismatch
    return
  }

  panic("the show resumed")
}

test "a show doesn't resume on as many dials in another layout" {
  design = Design.read(wall_with(["land 2s"]))
  upright = Setup {
    ..Show(design, at("12:00")).setup(),
    grid: hardware.Grid { columns: 1, rows: 5 },
  }

  expect Show.resume(design, upright) fails Mismatch.hardware
}
