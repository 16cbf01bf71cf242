// The designer's digit shapes, and how they're laid out to spell the time.
import ./angle
import ./dial { Circle, Position }
import ./hardware { Count, Grid, max_count }
import ./minute { Minute }
import ./outline { Line, Outline, Section }

// Where one dial's hands point.
pub type Shape = [Position; 2]

// Rows of dials, all of one length.
data Glyph { rows: List<List<Shape>> } where rows.size > 0

fn Glyph.width(self) -> Size { @rows[0].size }

// A digit holds its place in HHMM.
type Panel = digit(Int) | fixed(Glyph)

pub type Face { pub readonly grid: Grid, digits: List<Glyph>, panels: List<Panel> }

// Returns each dial's shape, in reading order.
pub fn Face.spell(self, minute: Minute) -> List<Shape> {
  digits = minute.digits()
  var shapes = List<Shape>()
  for row in 0..@grid.rows {
    for panel in @panels {
      match panel {
        :digit(place) => shapes.extend(@digits[digits[place]].rows[row])
        :fixed(glyph) => shapes.extend(glyph.rows[row])
      }
    }
  }

  shapes
}

pub fn Face.read(design: Outline, circle: Circle) -> Face {
  glyphs = read_glyphs(design, read_shapes(design, circle))
  section = design.only(:face)
  line = section.heading
  layout = section.value().char_list()
  if layout.filter(name => name is 'H' | 'M') != "HHMM".char_list() {
    fail line.mistake("a face has HH and then MM, as in HH:MM")
  }

  digits = "0123456789".char_list().map(name => find_glyph(glyphs, name, line))
  (digit_width, height) = (digits[0].width(), digits[0].rows.size)
  if digits.any(glyph => glyph.width() != digit_width or glyph.rows.size != height) {
    fail line.mistake("the ten digits aren't all the same size")
  }

  var panels = List<Panel>(), place = 0, width = 0
  for name in layout {
    if name is 'H' | 'M' {
      panels.push(:digit(place))
      place += 1
      width += digit_width
    } else {
      glyph = find_glyph(glyphs, name, line)
      if glyph.rows.size != height { fail line.mistake("'{name}' isn't as tall as the digits") }
      width += glyph.width()
      panels.push(:fixed(glyph))
    }
  }

  (some(columns), some(rows)) = (Count.of(width), Count.of(height))
    else fail line.mistake("a wall has at most {max_count} dials each way")
  Face { grid: Grid { columns, rows }, digits, panels }
}

fn find_glyph(glyphs: Map<Char, Glyph>, name: Char, line: Line) -> Glyph {
  glyphs.get(name) else fail line.mistake("there's no glyph for '{name}'")
}

fn read_name(line: Line, word: Str) -> Char {
  [name] = word.char_list() else fail line.mistake("expected one character, not '{word}'")
  name
}

fn read_shapes(design: Outline, circle: Circle) -> Map<Char, Shape> {
  var shapes = Map<Char, Shape>()
  for section in design.all(:shape) {
    line = section.heading
    [word, first, second] =
      line.words else fail line.mistake("expected 'shape CHARACTER ANGLE ANGLE'")
    name = read_name(line, word)
    if shapes.has(name) { fail line.mistake("the shape '{name}' is given twice") }
    shapes[name] = [
      angle.nearest_step(angle.read_number(line, first), circle),
      angle.nearest_step(angle.read_number(line, second), circle),
    ]
  }

  shapes
}

fn read_glyphs(design: Outline, shapes: Map<Char, Shape>) -> Map<Char, Glyph> {
  var glyphs = Map<Char, Glyph>()
  for section in design.all(:glyphs) {
    line = section.heading
    for index, word in line.words {
      name = read_name(line, word)
      if glyphs.has(name) { fail line.mistake("the glyph '{name}' is given twice") }
      glyphs[name] = read_glyph(section, index, shapes)
    }
  }

  glyphs
}

// A section draws its glyphs side by side, so each has one word of every line.
fn read_glyph(section: Section, index: Size, shapes: Map<Char, Shape>) -> Glyph {
  var rows = List<List<Shape>>()
  for line in section.body {
    if line.words.size != section.heading.words.size {
      fail line.mistake("expected one group of shapes for each glyph")
    }

    row = line.words[index].char_list().map(name => {
      shapes.get(name) else fail line.mistake("there's no shape '{name}'")
    })

    if rows.first() is some(top) and row.size != top.size {
      fail line.mistake("the rows of '{section.heading.words[index]}' differ in width")
    }

    rows.push(row)
  }

  if rows.is_empty() {
    fail section.heading.mistake("glyphs need indented rows below them")
  }

  Glyph { rows }
}
