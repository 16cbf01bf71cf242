// A flourish is a series of moves that leads from one minute's digits to the next's.
import time
import ./dial { Aim, Way }
import ./face { Face, Shape }
import ./formula { Formula }
import ./hardware { Grid, Hardware, max_count }
import ./outline { Line, Section }

pub type Pose = old_time | pattern(List<Shape>) | new_time

// Whether the pose has a shape for each of this face's dials.
pub fn Pose.suits(self, layout: Face) -> Bool {
  :pattern(shapes) = self else return true
  shapes.size == layout.grid.dials() and face.are_on_circle(shapes, layout.circle)
}

// The ticks in a move as it's written. Whether that's too many is for the rehearsal to say.
pub type Length = Int where it >= 1

pub data Move { line: Int, ticks: Length, to: Pose, ways: [Way; 2] }

// Whichever hand goes to a shape's first position takes the first way.
pub fn Move.aims(self, shape: Shape) -> [Aim; 2] {
  claim every k in 0..2 { result[k].position == shape[k] and result[k].way == @ways[k] }

  [Aim { position: shape[0], way: @ways[0] }, Aim { position: shape[1], way: @ways[1] }]
}

pub data Flourish { name: Text, moves: List<Move> }
  where moves.size > 0 and moves[moves.size - 1].to is :new_time

pub fn Flourish.ticks(self) -> i128 { @moves.sum(move => i128(move.ticks)) }

// The pose that the wall is in when this many of the moves are done.
pub spec fn Flourish.pose_after(self, done: Int) -> Pose {
  require 0 <= done <= @moves.size

  if done == 0 { :old_time } else { @moves[done - 1].to }
}

pub fn Flourish.suits(self, layout: Face) -> Bool { @moves.all(move => move.to.suits(layout)) }

pub fn Flourish.read(section: Section, grid: Grid, hardware: Hardware) -> Flourish {
  name = section.value()
  var moves = List<Move>()
  for line in section.body {
    from = moves.last()?.to else :old_time
    moves.push(read_move(line, from, grid, hardware))
  }

  if moves.last()?.to is not some(:new_time) {
    fail section.heading.mistake("'{name}' has to end on the time, so it needs a 'land'")
  }

  Flourish { name, moves }
}

fn read_move(line: Line, from: Pose, grid: Grid, hardware: Hardware) -> Move {
  if line.words.any(word => has_comma_between_digits(word)) {
    fail line.mistake(
      "a comma can't be between two digits, so write decimals with a point, "
        + "or put a space after the comma"
    )
  }

  [verb, length, ..] = line.words else fail line.mistake("expected a move such as 'land 5s'")
  ticks = read_ticks(line, length, hardware.tick_rate)
  rest = line.words[2..].join(" ")
  [first, second] = read_clauses(line, rest)
  has_angle = not (first.angle.is_empty() and second.angle.is_empty())
  ways = [first.way, second.way]

  to: Pose = match verb {
    "move" => :pattern(read_pattern(line, first, second, grid, hardware))
    "land" if has_angle => fail line.mistake("expected a landing such as 'land 5s' or 'land 5s cw'")
    "land" => :new_time
    "spin" if has_angle or not ways.any(has_turns) =>
      fail line.mistake("expected a spin such as 'spin 9s cw 2'")
    "hold" if not rest.is_empty() => fail line.mistake("expected a hold such as 'hold 2s'")
    "spin" | "hold" => from
    else => fail line.mistake("expected move, spin, hold or land, not '{verb}'")
  }

  Move { line: line.number, ticks, to, ways }
}

fn has_comma_between_digits(word: Str) -> Bool {
  for at in 1..word.size - 1 {
    if word[at] == ',' and word[at - 1].is_digit() and word[at + 1].is_digit() { return true }
  }

  false
}

fn has_turns(way: Way) -> Bool {
  way is :clockwise(turns) | :counterclockwise(turns) and turns > 0
}

fn read_ticks(line: Line, word: Str, tick_rate: Int) -> Length {
  length =
    time.parse_duration(word) else fail line.mistake("expected a time such as 2.5s, not '{word}'")
  if length <= 0s { fail line.mistake("a move takes more than 0s") }

  // The length was only read to the microsecond, and a tick needn't be a whole number of those.
  millionths = i128(length.micros()) * tick_rate
  ticks = (millionths + 500_000) / 1_000_000
  is_within_a_microsecond = (ticks * 1_000_000 - millionths).abs() < tick_rate
  if not is_within_a_microsecond { fail line.mistake("{word} isn't a whole number of ticks") }
  Int(ticks)
}

// What a line says about one hand: the words of its angle, if any, and then its way.
data Clause { angle: List<Str>, way: Way }

// A comma separates the two hands' clauses. Without one, both hands get the same.
fn read_clauses(line: Line, text: Str) -> [Clause; 2] {
  (first, second) = text.cut(',')
  [read_clause(line, first), read_clause(line, second else first)]
}

fn read_clause(line: Line, text: Str) -> Clause {
  words = text.words().list()
  at = words.find_where(word => word is "cw" | "ccw")
    else return Clause { angle: words, way: :nearest }
  turns = match words[at + 1..] {
    [] => u16(0)
    [count] => u16(line.whole_number(count, 0, max_count))
    else => fail line.mistake("only a number of turns can follow '{words[at]}'")
  }

  way: Way = if words[at] == "cw" { :clockwise(turns) } else { :counterclockwise(turns) }
  Clause { angle: words[..at], way }
}

fn read_pattern(
  line: Line,
  first: Clause,
  second: Clause,
  grid: Grid,
  hardware: Hardware,
) -> List<Shape> {
  formulas = [Formula.read(line, first.angle), Formula.read(line, second.angle)]
  var shapes = List<Shape>()
  for dial in 0..grid.dials() {
    var shape: Shape = [0, 0]
    for hand, formula in formulas {
      angle = formula.angle(grid, dial)
      if angle.is_too_large() { fail line.mistake("this angle is too large to work out") }
      shape[hand] = angle.nearest_step(hardware.circle)
    }

    shapes.push(shape)
  }

  shapes
}
