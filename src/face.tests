import ./samples { at, small_start, small_wall }

fn mistake_after(before: Str, after: Str) -> Text {
  _ = Face.read(Outline.read(small_wall.replace(before, after)), 360) catch e { return "{e}" }
  "none"
}

test "the time is spelled in reading order" {
  two_rows = small_start + """
    glyphs 0 1 2 3 4 5 6 7 8 9 :
      a b c d e f g h i j ·a
      j i h g f e d c b a b·
    """
  face = Face.read(Outline.read(two_rows), 360)
  expect face.grid == Grid { columns: 6, rows: 2 }
  expect face.spell(at("19:47")).map(shape => shape[0])
    == [10, 90, 225, 0, 40, 70, 80, 0, 10, 225, 50, 20]
}

test "a mistake in the shapes says what and where" {
  expect mistake_after("b 10", "a 10") == "line 8: the shape 'a' is given twice"
  expect mistake_after("b 10", "bb 10") == "line 8: expected one character, not 'bb'"
  expect mistake_after("b 10", "b 1e999") == "line 8: expected a number, not '1e999'"
}

test "a mistake in the glyphs says what and where" {
  expect mistake_after("  ·", "  z") == "line 23: there's no shape 'z'"
  expect mistake_after("  ·", "") == "line 22: glyphs need indented rows below them"
  expect mistake_after("  ·", "  ·\n  ··") == "line 24: the rows of ':' differ in width"
  expect mistake_after("i j\n", "i\n") == "line 20: expected one group of shapes for each glyph"
  expect mistake_after("glyphs :", "glyphs 7") == "line 22: the glyph '7' is given twice"
}

test "the glyphs have to fit together as a face" {
  expect mistake_after("HH:MM", "MM:HH") == "line 6: a face has HH and then MM, as in HH:MM"
  expect mistake_after("8 9", "8 x") == "line 6: there's no glyph for '9'"
  expect mistake_after("i j\n", "i jj\n") == "line 6: the ten digits aren't all the same size"
  expect mistake_after("  ·", "  ·\n  ·") == "line 6: ':' isn't as tall as the digits"
}
