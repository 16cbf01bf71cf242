// The designer's digit shapes, and how they're laid out to spell the time.
import ./angle { Angle, Number }
import ./dial { Circle, Position }
import ./hardware { Count, Grid, max_count }
import ./minute { Minute }
import ./outline { Line, Outline, Section }

// Where one dial's hands point.
pub type Shape = [Position; 2]

// Whether every hand is on one of the circle's steps.
pub fn are_on_circle(shapes: [Shape], circle: Circle) -> Bool {
  shapes.all(shape => shape[0] < circle and shape[1] < circle)
}

data Glyph { rows: List<List<Shape>> }
  where rows.size > 0 and every row in rows { row.size == rows[0].size }

fn Glyph.width(self) -> Size { @rows[0].size }

spec fn Glyph.is_on(self, circle: Circle) -> Bool {
  every row in @rows { are_on_circle(row, circle) }
}

// A digit holds its place in HHMM.
type Panel = digit(Place) | fixed(Glyph)
type Place = Int where 0 <= it < 4

spec fn Panel.width(self, digit_width: Int) -> Int {
  if self is :fixed(glyph) { glyph.width() } else { digit_width }
}

pub type Face {
  pub readonly grid: Grid,
  pub readonly circle: Circle,
  digits: List<Glyph>,
  panels: List<Panel>,
}
  // Whichever digits are shown, the glyphs fill the grid exactly.
  claim @digits.size == 10
  claim every glyph in @digits {
    glyph.rows.size == @grid.rows and glyph.is_on(@circle) and glyph.width() == @digits[0].width()
  }
  claim every panel in @panels {
    if panel is :fixed(glyph) { glyph.rows.size == @grid.rows and glyph.is_on(@circle) }
  }
  claim @panels.sum(panel => panel.width(@digits[0].width())) == @grid.columns

// Returns each dial's shape, in reading order.
pub fn Face.spell(self, minute: Minute) -> List<Shape> {
  claim never panics
  claim terminates
  claim result.size == @grid.dials() and are_on_circle(result, @circle)

  digits = minute.digits()
  var shapes = List<Shape>()
  for row in 0..@grid.rows {
    invariant shapes.size == row * @grid.columns and are_on_circle(shapes, @circle)

    for done, panel in @panels {
      invariant shapes.size
        == row * @grid.columns + @panels[..done].sum(each => each.width(@digits[0].width()))

      match panel {
        :digit(place) => shapes.extend(@digits[digits[place]].rows[row])
        :fixed(glyph) => shapes.extend(glyph.rows[row])
      }
    }
  }

  shapes
}

pub fn Face.read(design: Outline, circle: Circle) -> Face {
  glyphs = read_glyphs(design, circle)
  section = design.only(:face)
  line = section.heading
  layout = section.value().char_list()
  if layout.filter(name => name is 'H' | 'M') != "HHMM".char_list() {
    fail line.mistake("a face has HH and then MM, as in HH:MM")
  }

  digits = "0123456789".char_list().map(name => find_glyph(glyphs, name, line))
  (digit_width, height) = (digits[0].width(), digits[0].rows.size)
  if digits.any(glyph => glyph.width() != digit_width or glyph.rows.size != height) {
    fail line.mistake("the ten digits aren't all the same size")
  }

  var panels = List<Panel>(), place = 0, width = 0
  for name in layout {
    if name is 'H' | 'M' {
      panels.push(:digit(place))
      place += 1
      width += digit_width
    } else {
      glyph = find_glyph(glyphs, name, line)
      if glyph.rows.size != height { fail line.mistake("'{name}' isn't as tall as the digits") }
      width += glyph.width()
      panels.push(:fixed(glyph))
    }
  }

  (some(columns), some(rows)) = (Count.of(width), Count.of(height))
    else fail line.mistake("a wall has at most {max_count} dials each way")
  Face { grid: Grid { columns, rows }, circle, digits, panels }
}

fn find_glyph(glyphs: Map<Char, Glyph>, name: Char, line: Line) -> Glyph {
  glyphs.get(name) else fail line.mistake("there's no glyph for '{name}'")
}

fn read_name(line: Line, word: Str) -> Char {
  [name] = word.char_list() else fail line.mistake("expected one character, not '{word}'")
  name
}

spec fn is_palette_on(shapes: Map<Char, Shape>, circle: Circle) -> Bool {
  every _, shape in shapes { shape[0] < circle and shape[1] < circle }
}

fn read_shapes(design: Outline, circle: Circle) -> Map<Char, Shape> {
  claim if succeeds { is_palette_on(result, circle) }

  var shapes = Map<Char, Shape>()
  for section in design.all(:shape) {
    line = section.heading
    [word, first, second] =
      line.words else fail line.mistake("expected 'shape CHARACTER ANGLE ANGLE'")
    name = read_name(line, word)
    if shapes.has(name) { fail line.mistake("the shape '{name}' is given twice") }
    shapes[name] = [
      Angle.of_degrees(Number.read(line, first)).nearest_step(circle),
      Angle.of_degrees(Number.read(line, second)).nearest_step(circle),
    ]
  }

  shapes
}

fn read_glyphs(design: Outline, circle: Circle) -> Map<Char, Glyph> {
  claim if succeeds {
    every _, glyph in result { glyph.is_on(circle) }
  }

  shapes = read_shapes(design, circle)
  var glyphs = Map<Char, Glyph>()
  for section in design.all(:glyphs) {
    line = section.heading
    for index, word in line.words {
      name = read_name(line, word)
      if glyphs.has(name) { fail line.mistake("the glyph '{name}' is given twice") }
      glyphs[name] = read_glyph(section, index, shapes)
    }
  }

  glyphs
}

// A section draws its glyphs side by side, so each has one word of every line.
fn read_glyph(section: Section, index: Size, shapes: Map<Char, Shape>) -> Glyph {
  claim every circle: Circle {
    if succeeds and is_palette_on(shapes, circle) { result.is_on(circle) }
  }

  var rows = List<List<Shape>>()
  for line in section.body {
    if line.words.size != section.heading.words.size {
      fail line.mistake("expected one group of shapes for each glyph")
    }

    row = line.words[index].char_list().map(name => {
      shapes.get(name) else fail line.mistake("there's no shape '{name}'")
    })

    if rows.first() is some(top) and row.size != top.size {
      fail line.mistake("the rows of '{section.heading.words[index]}' differ in width")
    }

    rows.push(row)
  }

  if rows.is_empty() {
    fail section.heading.mistake("glyphs need indented rows below them")
  }

  Glyph { rows }
}
