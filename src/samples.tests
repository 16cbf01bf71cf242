// The designs that the tests share, and the pieces to build others from.
import ./minute { Minute }

pub fn at(time: Str) -> Minute { Minute.read(time) else panic("not a time") }

pub fn flourish_of(name: Str, moves: [Str]) -> Text { "flourish {name}\n  {moves.join("\n  ")}\n" }

pub fn schedule_of(lines: [Str]) -> Text { "schedule\n  {lines.join("\n  ")}\n" }

// A schedule of these lines, and a flourish `g` that has every time that they leave.
pub fn schedule_with_fallback(lines: [Str], fallback: Str = "land 2s") -> Text {
  flourish_of("g", [fallback]) + schedule_of(lines + ["00:00-23:59 g"])
}

pub const lobby: Str = embed "../designs/lobby.clocks"

// The small wall before its glyphs, in 18 lines. A step is a degree, and a motor can take one in
// every second tick.
pub const small_start = """
  steps 360
  ticks 100
  speed 50
  slack 5
  hands interchangeable
  face HH:MM
  shape a 0 180
  shape b 10 180
  shape c 20 180
  shape d 30 180
  shape e 40 180
  shape f 50 180
  shape g 60 180
  shape h 70 180
  shape i 80 180
  shape j 90 180
  shape · 225 225


  """

// Each digit is one dial, whose first hand points at ten times the digit in degrees. It has 24
// lines, and no flourish.
pub const small_wall = small_start + """
  glyphs 0 1 2 3 4 5 6 7 8 9
    a b c d e f g h i j

  glyphs :
    ·


  """

// The small wall with one flourish, whose first move is on line 26.
pub fn wall_with(moves: [Str]) -> Text { small_wall + flourish_of("f", moves) }

// The small wall with a second row that's just like the first. It has 26 lines.
pub const two_row_wall = small_start + """
  glyphs 0 1 2 3 4 5 6 7 8 9
    a b c d e f g h i j
    a b c d e f g h i j

  glyphs :
    ·
    ·


  """

// The office's walls before their hands and glyphs, in 16 lines. A step is six degrees.
const office_start = """
  steps 60
  ticks 100
  speed 50
  slack 2
  face HH:MM
  shape a 0 180
  shape b 12 186
  shape c 24 192
  shape d 36 198
  shape e 48 204
  shape f 60 210
  shape g 72 216
  shape h 84 222
  shape i 96 228
  shape j 108 234
  shape z 0 0

  """

// Another wall of five dials, with a worn gear in the last. It has 20 lines, and no flourish.
pub const office_wall = office_start + """
  motor 5 1 2 slack 5
  hands interchangeable
  glyphs 0 1 2 3 4 5 6 7 8 9 :
    a b c d e f g h i j z

  """

// A wall of two rows, with distinct hands and a worn gear in the second row. Its flourish's spin is
// on line 24.
pub fn tall_office(worn_slack: Int = 9, spin: Str = "4s") -> Text {
  """
    {office_start}motor 4 2 2 slack {worn_slack}
    hands distinct
    glyphs 0 1 2 3 4 5 6 7 8 9 :
      a b c d e f g h i j z
      j i h g f e d c b a z
    flourish swirl
      move 5s bearing + 7 radius, 100 - 24 y cw
      spin {spin} cw 1, ccw 1
      land 3s ccw, cw

    """
}

pub const plain_flourish = flourish_of("plain", ["land 2s"])

// This is too quick for any time that ends in 0.
const quick_flourish = flourish_of("quick", ["land 0.2s"])

pub const long_flourishes = flourish_of("wave", ["spin 10s cw 1", "land 4s cw"])
  + flourish_of("back", ["spin 20s ccw 2", "land 4s ccw"])
  + flourish_of("noon", ["move 5s 90, 270", "spin 30s cw 3, ccw 3", "land 5s"])

// The office's flourishes differ widely in length and cost. It has 34 lines, and no schedule.
pub const office = office_wall + plain_flourish + quick_flourish + long_flourishes

// The office's week, with a draft that's too long, and a quick flourish for these times.
pub fn office_week(quick_times: Str) -> Text {
  office + flourish_of("draft", ["hold 60s", "land 2s"]) + schedule_of([
    "12:00 noon",
    "08:00-18:00 every 15 wave back",
    "{quick_times} quick",
    "00:00-23:59 plain",
  ])
}
