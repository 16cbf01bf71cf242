fn nearest(first: Position, second: Position) -> [Aim; 2] {
  [Aim { position: first }, Aim { position: second }]
}

test "the nearest way may cross twelve o'clock, and half a turn goes clockwise" {
  expect travel(350, Aim { position: 10 }, 360) == 20
  expect travel(10, Aim { position: 350 }, 360) == -20
  expect travel(270, Aim { position: 90 }, 360) == 180
  expect travel(0, Aim { position: 0 }, 1) == 0
}

test "a direction is kept even when it's the long way, and turns are added to it" {
  expect travel(10, Aim { position: 350, way: :clockwise(0) }, 360) == 340
  expect travel(350, Aim { position: 10, way: :counterclockwise(2) }, 360) == -1060
  expect travel(10, Aim { position: 10, way: :counterclockwise(0) }, 360) == 0
}

test "only interchangeable hands trade places" {
  expect pair([0, 90], nearest(100, 10), :interchangeable, 360) == Pairing { first: 10, second: 10 }
  expect pair([0, 90], nearest(100, 10), :distinct, 360) == Pairing { first: 100, second: -80 }
}

test "of two pairings with the same total, the more even one wins" {
  expect pair([0, 90], nearest(180, 90), :interchangeable, 360) == Pairing { first: 90, second: 90 }
}
