import ./samples { at, lobby, wall_with }
import ./wall { Wall }

// The small wall's hands at this many minutes past midnight, worked out without its design.
fn small_wall_hands(minutes: Int) -> List<List<u16>> {
  (hour, minute) = (minutes / 60 % 24, minutes % 60)
  var dials =
    [hour / 10, hour % 10, minute / 10, minute % 10].map(digit => copy [u16(10 * digit), 180][..])
  dials.insert(2, [225, 225])
  dials
}

fn run_on(edit show: Show, edit wall: Wall) {
  show.run_minute(burst => wall.run(burst, 0, burst.ticks()))
}

fn expect_time_every_minute(take show: Show, minutes: Int) {
  var wall = Wall(show.setup())
  for elapsed in 1..=minutes {
    run_on(edit show, edit wall)
    is_distinct = show.design.hardware.hands is :distinct
    expect wall.ticks == elapsed * 60 * wall.start.tick_rate
    expect wall.positions()
        .chunks(2)
        .map(hands => if is_distinct { copy hands } else { hands.sorted() })
      == small_wall_hands(wall.start.minute.since_midnight + elapsed)
  }
}

test "a design with a rejected flourish has no show" {
  design = Design.read(wall_with(["land 2s"]) + "flourish dash\n  land 1s")
  expect Show(design, at("12:00")) fails Rejection { flourish: "dash", .. }
}

test "hours of reversing through slack leave no error" {
  design = Design.read(wall_with(["move 4s 40 x, 7", "move 1s 40 x - 2, 9", "land 4s"]))
  expect_time_every_minute(Show(design, at("22:30")), 180)
}

table SampleWay    | words: Str {
  nearest          | ""
  clockwise        | "cw"
  counterclockwise | "ccw"
  extra_turn       | "ccw 1"
}

data SampleMove { first: u8, second: u8, slope: i8, ways: [SampleWay; 2] }

// Gives each move the fewest ticks that its rehearsal accepts, so any need that it overlooked
// shows.
fn tighten(edit design: Design) {
  while rehearsal.judge(design, design.flourishes[0]) is :too_fast(shortfall) {
    for edit move in design.flourishes[0].moves {
      if move.line == shortfall.line {
        move.ticks = i32(shortfall.needed * design.hardware.pulse_gap())
      }
    }
  }
}

test "any accepted flourish lands exactly on the minute" (
  moves: [SampleMove; 2],
  landing: [SampleWay; 2],
  hands: dial.Hands,
  worn_slack: u8,
  start: Minute,
) {
  lines = moves.map(move => {
    "move 10ms {move.first} + {move.slope} x {move.ways[0].words}, {move.second} {move.ways[1].words}"
  })

  text = wall_with([lines[0], lines[1], "land 10ms {landing[0].words}, {landing[1].words}"])
  var design =
    Design.read(text.replace("interchangeable", hands.name) + "motor 5 1 2 slack {worn_slack}")
  tighten(edit design)
  expect_time_every_minute(Show(design, start), 3)
}

test "in the lobby, no motor is too fast, and all that move in a landing end on its last tick" {
  var show = Show(Design.read(lobby), at("09:58"))
  var tick = 0, last_pulse = List.filled(156, 0)
  for landing_ticks in [5000, 8000, 6000, 6000] {
    var shortest_gap = 60_000
    show.run_minute(burst => match burst {
      :rest(ticks) => tick += ticks
      :pulses(_, _, rows) => for row in rows.chunks(20) {
        tick += 1
        for motor in 0..156 {
          if not stepper.has_bit(row, motor) { continue }
          shortest_gap = min(shortest_gap, tick - last_pulse[motor])
          last_pulse[motor] = tick
        }
      }
    })

    expect shortest_gap >= 4
    expect last_pulse.all(last => last == tick or last <= tick - landing_ticks)
    expect last_pulse.count(last => last == tick) > 140
  }
}

test "a show resumes only on its own hardware and digits" {
  text = wall_with(["land 2s"])
  var setup = Show(Design.read(text), at("12:00")).setup()
  setup.motors.swap(0, 1)
  expect Show.resume(Design.read(text), setup).setup() == setup

  (before, after, mismatch) = each(
    ("slack 5", "slack 4", Mismatch.hardware),
    ("steps 360", "steps 361", Mismatch.hardware),
    ("HH:MM", "HHMM", Mismatch.hardware),
    ("b 10", "b 11", Mismatch.face),
    ("interchangeable", "distinct", Mismatch.face),
  )
  design = Design.read(text.replace(before, after))
  _ = Show.resume(design, setup) catch Mismatch(found) {
    expect found == mismatch
    return
  }

  panic("the show resumed")
}
