// Two banks of motors, the second of them partly filled, with slack from 0 to 3.
fn new_wall() -> Wall {
  Wall(Setup {
    grid: Grid { columns: 17, rows: 1 },
    circle: 10,
    tick_rate: 1,
    minute: Minute { since_midnight: 0 },
    motors: List.filled_by(34, i => Motor {
      position: 0,
      slack: u16(i % 4),
      direction: :clockwise,
    }),
  })
}

test "matches a model that moves one motor by one pulse at a time" (
  bursts: List<(u64, u64, List<u64>)>,
) {
  var wall = new_wall(), hands = List.filled(34, 0), shafts = List.filled_by(34, i => Int(i % 4))
  for (directions, first_row, more_rows) in bursts {
    var rows = List<u8>()
    for row in [first_row] + more_rows {
      rows.put_le64(row)
      for i in 0..34 {
        if (row >> i) & 1 == 0 { continue }
        shafts[i] += if (directions >> i) & 1 == 1 { 1 } else { -1 }
        if shafts[i] > hands[i] + i % 4 { hands[i] += 1 }
        if shafts[i] < hands[i] { hands[i] -= 1 }
      }
    }

    ticks = more_rows.size + 1
    direction_row = directions.le_bytes()
    burst = Burst.pulses(ticks, direction_row, rows)
    wall.run(burst, 0, ticks / 2)
    wall.run(burst, ticks / 2, ticks)
    expect wall.positions() == hands.map(hand => u16(hand.floor_mod(10)))
  }
}

test "a rest only passes time" {
  var wall = new_wall()
  wall.run(:rest(9), 2, 9)
  expect wall == Wall { ..new_wall(), ticks: 7 }
}

test "another stream can start only on the minute, with every gear in contact" {
  var wall = new_wall()
  wall.run(:rest(59), 0, 59)
  expect wall.setup() is none

  // Motor 1 crosses its slack with one pulse, and motor 2 doesn't.
  motor = each(1, 2)
  wall.run(:pulses(1, u64(0).le_bytes(), (u64(1) << motor).le_bytes()), 0, 1)
  expect (wall.setup() is not none) == (motor == 1)
}
