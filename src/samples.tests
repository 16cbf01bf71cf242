// A small design that the tests share.
import ./minute { Minute }

// Each digit is one dial, whose first hand points at ten times the digit in degrees. A step is a
// degree, and a motor can take one in every second tick. It has 24 lines, and no flourish.
pub const small_wall = """
  steps 360
  ticks 100
  speed 50
  slack 5
  hands interchangeable
  face HH:MM
  shape a 0 180
  shape b 10 180
  shape c 20 180
  shape d 30 180
  shape e 40 180
  shape f 50 180
  shape g 60 180
  shape h 70 180
  shape i 80 180
  shape j 90 180
  shape · 225 225

  glyphs 0 1 2 3 4 5 6 7 8 9
    a b c d e f g h i j

  glyphs :
    ·


  """

pub fn at(time: Str) -> Minute { Minute.read(time) else panic("not a time") }

// The small wall with one flourish, whose first move is on line 26.
pub fn wall_with(moves: [Str]) -> Text { "{small_wall}flourish f\n  {moves.join("\n  ")}\n" }

pub const lobby: Str = embed "../designs/lobby.clocks"

// Another wall of five dials, whose flourishes differ widely in length and cost. It has 34 lines,
// and no schedule.
pub const office = """
  steps 60
  ticks 100
  speed 50
  slack 2
  motor 5 1 2 slack 5
  hands interchangeable
  face HH:MM
  shape a 0 180
  shape b 12 186
  shape c 24 192
  shape d 36 198
  shape e 48 204
  shape f 60 210
  shape g 72 216
  shape h 84 222
  shape i 96 228
  shape j 108 234
  shape z 0 0
  glyphs 0 1 2 3 4 5 6 7 8 9 :
    a b c d e f g h i j z
  flourish plain
    land 2s
  flourish quick
    land 0.2s
  flourish wave
    spin 10s cw 1
    land 4s cw
  flourish back
    spin 20s ccw 2
    land 4s ccw
  flourish noon
    move 5s 90, 270
    spin 30s cw 3, ccw 3
    land 5s

  """

pub fn schedule_of(lines: [Str]) -> Text { "schedule\n  {lines.join("\n  ")}\n" }
