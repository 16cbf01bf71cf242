import ./hardware { Grid }
import ./motor { Motor }
import ./samples { at }
import ./wall { Setup }

// Two dials, which show └ and ┐.
fn corners() -> Wall {
  Wall(Setup {
    grid: Grid { columns: 2, rows: 1 },
    circle: 4,
    tick_rate: 1,
    minute: at("07:05"),
    motors: List.filled_by(4, i => Motor { position: u16(i), slack: 0, direction: :clockwise }),
  })
}

test "positions" {
  expect render(corners(), 0s, :positions) == "07:05:00.000 0 1 2 3\n".bytes
}

test "braille" {
  expect braille(corners(), 0s).lines() == [
    "  ⢸         ",
    "  ⠘⠒⠒⠂⠒⠒⢲   ",
    "        ⠸   ",
    "07:05:00.000",
  ]
}

test "a picture has hands where they point, and nowhere else" {
  picture = render(corners(), 0s, :pgm)
  pixels = picture.strip_prefix("P5\n128 64\n255\n") else panic("the header is wrong")
  expect pixels.size == 128 * 64 and pixels[0] == 205

  // These are at twelve, three, six and nine o'clock.
  spots = [10 * 128 + 32, 32 * 128 + 54, 54 * 128 + 32, 32 * 128 + 10]
  expect spots.map(spot => pixels[spot]) == [20, 20, 245, 245]
  expect spots.map(spot => pixels[spot + 64]) == [245, 245, 20, 20]
}

test "a second row of dials is drawn below the first" {
  tall = Wall(Setup { ..corners().start, grid: Grid { columns: 1, rows: 2 } })
  expect braille(tall, 0s).lines()
    == ["  ⢸   ", "  ⠘⠒⠒⠂", "      ", "      ", "⠒⠒⢲   ", "  ⠸   ", "07:05:00.000"]

  wide = render(corners(), 0s, :pgm).last_items(128 * 64).chunks(64).map(line => copy line)
  stacked = List.filled_by(128, y => copy wide[2 * (y % 64) + y / 64])
  expect render(tall, 0s, :pgm)
    == concat(["P5\n64 128\n255\n", stacked.flat_map(line => copy line)])
}
