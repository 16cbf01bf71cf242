fn all_rows(pulses: [Size], ticks: Ticks) -> List<u8> {
  var rows = List<u8>()
  var sent: Tape = proof_only(pulses.map(_ => Track()))
  directions = List.filled(row_size(pulses.size), u8(0))
  interleave(pulses, directions, ticks, edit sent, burst => {
    :pulses(_, _, more) = burst else panic("a move has no rests")
    rows.extend(more)
  })

  rows
}

// The plain version: by the end of each tick, a motor has had its share of pulses, rounded down.
fn plain_rows(pulses: [Size], ticks: Int) -> List<u8> {
  var rows = List<u8>()
  for tick in 0..ticks {
    for group in pulses.chunks(32) {
      var word = 0
      for bit, count in group {
        word += ((tick + 1) * count / ticks - tick * count / ticks) << bit
      }

      rows.put_le32(u32(word))
    }
  }

  rows
}

test "a short move, worked by hand" {
  rows = all_rows([6, 3, 2, 1, 0], 6)
  expect rows.chunks(4).map(row => row[0]) == [0b0001, 0b0011, 0b0101, 0b0011, 0b0001, 0b1111]
}

test "matches the plain version" (counts: List<u8>, length: u8) {
  ticks = Int(length) + 1
  pulses = counts.map(count => Size(count % (ticks + 1)))
  expect all_rows(pulses, i32(ticks)) == plain_rows(pulses, ticks)
}

test "matches the plain version at the edges of a bank and of a batch of rows" {
  ticks = each(1023, 1024, 1025, 2049)
  pulses = List.filled_by(each(31, 32, 33, 65), motor => Size(ticks - motor * 15))
  expect all_rows(pulses, i32(ticks)) == plain_rows(pulses, ticks)
}
