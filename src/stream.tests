import codec

fn one_dial() -> Setup {
  Setup {
    grid: Grid { columns: 1, rows: 1 },
    circle: 720,
    tick_rate: 100,
    minute: Minute { since_midnight: 1439 },
    motors: [
      Motor { position: 719, slack: 3, direction: :clockwise },
      Motor { position: 1, slack: 0, direction: :counterclockwise },
    ],
  }
}

fn sample() -> List<u8> {
  var bytes = List<u8>()
  var writer = Writer.start(one_dial(), more => bytes.extend(more))
  writer.write(:rest(300), more => bytes.extend(more))
  writer.write(:pulses(2, [1, 0, 0, 0], [2, 0, 0, 0, 3, 0, 0, 0]), more => bytes.extend(more))
  writer.finish(more => bytes.extend(more))
  bytes
}

type InMemory { unread: List<u8> }

InMemory is Source {
  fn next_bytes(edit self, size: Size) -> List<u8> {
    rest = @unread.split_off(min(size, @unread.size))
    replace(edit @unread, rest)
  }
}

// Returns a stream's header, and a line for each of its bursts.
pub fn decode(take bytes: List<u8>) -> (Setup, List<Text>) {
  reader = Reader.start(InMemory { unread: bytes })
  setup = copy reader.setup
  var bursts = List<Text>()
  reader.each_burst(burst => bursts.push(match burst {
    :rest(ticks) => "{ticks}"
    :pulses(ticks, directions, rows) => "{ticks} {codec.hex(directions)} {codec.hex(rows)}"
  }))

  (setup, bursts)
}

test "a stream reads back" {
  (setup, bursts) = decode(sample())
  expect setup == one_dial()
  expect bursts == ["300", "2 01000000 0200000003000000"]
}

test "a stream that's cut short anywhere, or runs on, is refused" {
  bytes = sample()
  for size in 0..4 { expect decode(bytes[..size]) fails Damage.not_a_stream }
  for size in 4..bytes.size { expect decode(bytes[..size]) fails Damage.truncated }
  expect decode(bytes + bytes) fails Damage.trailing_bytes
}

test "every flipped bit is noticed" {
  for bit in 0..8 * sample().size {
    var bytes = sample()
    bytes[bit / 8] ^= u8(1) << (bit % 8)
    expect decode(bytes) fails _
  }
}

test "a lost record is noticed" {
  var bytes = sample()
  expect bytes[28] == 'R' and bytes[37] == 'P'
  bytes.remove_range(28, 37)
  expect decode(bytes) fails Damage.corrupt
}

// Returns a stream of these records, with the right checksums.
fn sealed(records: [[u8]]) -> List<u8> {
  var bytes = List<u8>(), writer = Writer { checksum: 0 }
  for record in records { writer.record([record], more => bytes.extend(more)) }
  writer.finish(more => bytes.extend(more))
  bytes
}

test "a header with a number out of range is refused, even if its checksum is right" {
  var header = copy sample()[..24]
  expect decode(sealed([header])).0 == one_dial()

  // No columns, no ticks, 24:00, a hand on step 720 of 720, and a third direction.
  (offset, number) = each((4, 0), (10, 0), (12, 1440), (14, 720), (17, 0x0200))
  header.store_le16(offset, u16(number))
  expect decode(sealed([header])) fails Damage.corrupt
}

test "a burst may be as long as the format allows, and no longer" {
  (kind, limit) = each(("R", 6000), ("P", 1024))
  for ticks in [limit, limit + 1] {
    rows = List.filled(if kind == "P" { 4 * (1 + ticks) } else { 0 }, u8(0))
    bytes = sealed([sample()[..24], concat([kind, u32(ticks).le_bytes(), rows])])
    if ticks == limit {
      expect decode(bytes).1.size == 1
    } else {
      expect decode(bytes) fails Damage.corrupt
    }
  }
}
