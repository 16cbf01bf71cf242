fn on_nine_dials(text: Str) -> List<u16> {
  formula = Formula.read(Line { number: 1, words: [] }, text.words().list())
  List.filled_by(9, dial => formula.angle(Grid { columns: 3, rows: 3 }, dial).nearest_step(360))
}

test "each variable is measured from the middle of the wall" {
  expect on_nine_dials("90 + 10 x - y") == [79, 89, 99, 80, 90, 100, 81, 91, 101]
  expect on_nine_dials("10 radius") == [14, 10, 14, 10, 0, 10, 14, 10, 14]
  expect on_nine_dials("bearing") == [315, 0, 45, 270, 0, 90, 225, 180, 135]
}

test "other text isn't a formula" {
  expect on_nine_dials(each("", "1 +", "+ 1", "1 z", "x y", "2 * x", "2x", "nan")) fails _
}

test "on a wall that's wider than it's tall, the middle can fall between dials" {
  formula = Formula.read(Line { number: 1, words: [] }, ["2", "x", "+", "200", "y"])
  expect List.filled_by(8, dial => formula.angle(Grid { columns: 4, rows: 2 }, dial))
    == [97.0, 99.0, 101.0, 103.0, -103.0, -101.0, -99.0, -97.0].map(
      n => Angle.of_product(Number.one(), n)
    )
}
