import ./design { Design }
import ./samples { at, flourish_of, two_row_wall, wall_with }

fn plan_of(design: Str, from: Str, minutes: Size) -> Text {
  var bytes = List<u8>()
  write(Show(Design.read(design), at(from)), minutes, more => bytes.extend(more))
  bytes.utf8_lossy()
}

test "a tie for busiest goes to the top row, then the left column, then hand 1" {
  two_rows = two_row_wall + flourish_of("f", ["spin 20s ccw 1", "land 4s"])
  (first, second, winner) =
    each(("1 2 1", "4 1 2", "4 1 2"), ("4 2 1", "2 2 2", "2 2 2"), ("3 2 2", "3 2 1", "3 2 1"))
  plan = plan_of(two_rows + "motor {first} slack 50\nmotor {second} slack 50", "12:00", 1)
  expect plan.lines()[2] == "busiest {winner} 410"
}

test "if nothing moves, the first motor is the busiest" {
  still = wall_with(["land 2s"]).replace("a b c d e f g h i j", "a a a a a a a a a a")
  expect plan_of(still, "23:59", 1) == "00:00 f 0\ntotal 0\nbusiest 1 1 1 0\nresting 96%\n"
}

test "a hold isn't rest, and the share is rounded down" {
  (hold, percent) = each(("28s", 50), ("28.01s", 49), ("58s", 0))
  expect plan_of(wall_with(["hold {hold}", "land 2s"]), "12:00", 3)
    .ends_with("resting {percent}%\n")
}
