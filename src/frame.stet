// The ways to write out one frame of the wall.
import math { tau }
import time
import ./hardware { Grid }
import ./wall { Wall }

pub type Format = positions | braille | pgm

// `elapsed` is the frame's time from the start, which may be after the wall's last tick.
pub fn render(wall: Wall, elapsed: Duration, format: Format) -> List<u8> {
  match format {
    :positions => positions(wall, elapsed).into_bytes()
    :braille => braille(wall, elapsed).into_bytes()
    :pgm => pgm(wall)
  }
}

fn time_of_day(wall: Wall, elapsed: Duration) -> Text {
  ms = wall.start.minute.since_midnight * 60_000 + elapsed.ms()
  now = time.TimeOfDay.from_ms_since_midnight(ms % 24h.ms())
  "{now.hour.zero_pad(2)}:{now.minute.zero_pad(2)}:{now.second.zero_pad(2)}.{now.ms.zero_pad(3)}"
}

// Returns a line with the time, and then each hand's step.
fn positions(wall: Wall, elapsed: Duration) -> Text {
  var line = time_of_day(wall, elapsed)
  for position in wall.positions() { line.add(" {position}") }
  line + "\n"
}

// A unit vector along a hand. As on a screen, y is downward.
data Heading { x: F64, y: F64 }

fn headings(wall: Wall) -> List<Heading> {
  wall.positions().map(position => {
    radians = tau * F64(position) / F64(wall.start.circle)
    Heading { x: radians.sin(), y: -radians.cos() }
  })
}

// A braille character is two dots wide and four tall, so a dial takes six columns of three lines.
const dial_dots = 12
const hand_dots = 5
const dot_bits: [[u8; 2]; 4] = [[0x01, 0x08], [0x02, 0x10], [0x04, 0x20], [0x40, 0x80]]

// Returns the columns and lines that `braille` fills.
pub fn braille_size(grid: Grid) -> (Int, Int) {
  (grid.columns * dial_dots / 2, grid.rows * dial_dots / 4 + 1)
}

// Returns a drawing for a terminal, with the time on a line below it.
pub fn braille(wall: Wall, elapsed: Duration) -> Text {
  grid = wall.start.grid
  (width, lines) = braille_size(grid)
  var cells = List.filled(width * (lines - 1), u8(0))
  for motor, heading in headings(wall) {
    place = grid.place_of_motor(motor)
    (left, top) = ((place.column - 1) * dial_dots, (place.row - 1) * dial_dots)
    for distance in 0..=hand_dots {
      x = left + nearest_dot(heading.x * F64(distance))
      y = top + nearest_dot(heading.y * F64(distance))
      cells[y / 4 * width + x / 2] |= dot_bits[y % 4][x % 2]
    }
  }

  var drawing = ""
  for line in cells.chunks(width) {
    for dots in line { drawing.push_char(braille_char(dots)) }
    drawing.push('\n')
  }

  drawing + "{time_of_day(wall, elapsed)}\n"
}

// Turns an offset from a dial's middle into a number of dots from its edge.
fn nearest_dot(offset: F64) -> Int {
  hand_dots + (offset.round().to_int() else panic("a hand stays within its dial"))
}

fn braille_char(dots: u8) -> Char {
  if dots == 0 { return ' ' }
  Char.of(0x2800 + u32(dots)) else panic("every pattern of dots is a character")
}

const dial_pixels = 64
const face_radius = 31.0
const hand_length = 27.5
const hand_radius = 3.0

table Part  | gray: F64 {
  backboard | 205.0
  face      | 245.0
  hand      | 20.0
}

// Returns a binary PGM picture. A series of them can be piped to a video encoder.
fn pgm(wall: Wall) -> List<u8> {
  grid = wall.start.grid
  hands = headings(wall)
  var picture = "P5\n{grid.columns * dial_pixels} {grid.rows * dial_pixels}\n255\n".into_bytes()
  for row in hands.chunks(2 * grid.columns) {
    for y in 0..dial_pixels {
      for pair in row.chunks(2) { picture.extend(scan_line(pair[0], pair[1], y)) }
    }
  }

  picture
}

// Returns one line of a dial's pixels.
simd fn scan_line(first: Heading, second: Heading, line: Int) -> [u8; dial_pixels] {
  middle = F64(dial_pixels - 1) / 2.0
  y = F64(line) - middle
  var pixels = [u8(0); dial_pixels]
  for column in 0..dial_pixels {
    x = F64(column) - middle
    to_hand = min(distance_to_hand(first, x, y), distance_to_hand(second, x, y))
    behind = paint(Part.backboard.gray, Part.face.gray, face_radius - (x * x + y * y).sqrt())
    pixels[column] = u8(paint(behind, Part.hand.gray, hand_radius - to_hand).to_int_clamped(0, 255))
  }

  pixels
}

inline fn distance_to_hand(hand: Heading, x: F64, y: F64) -> F64 {
  along = (x * hand.x + y * hand.y).clamp(0.0, hand_length)
  (across_x, across_y) = (x - along * hand.x, y - along * hand.y)
  (across_x * across_x + across_y * across_y).sqrt()
}

// Paints a pixel whose middle is `depth` inside a shape, blending it if it's on the edge.
inline fn paint(under: F64, over: F64, depth: F64) -> F64 {
  under + (over - under) * (depth + 0.5).clamp(0.0, 1.0)
}
