// The step stream's format. Numbers are little-endian.
//
//   Header   "CLK1", and 16 bits each for the columns, the rows, the steps in a turn, the ticks in a
//            second and the starting time in minutes since midnight. Then for each motor, 16 bits
//            for its hand's position, 16 for its slack, and a byte that's 1 if it last turned
//            clockwise, or else 0. For a motor with no slack, that byte means nothing.
//   Rest     "R", and 32 bits for a number of ticks in which nothing moves, a minute's at most.
//   Pulses   "P", 32 bits for a number of ticks up to 1,024, a row of directions with 1 for
//            clockwise, and a row of pulses for each tick.
//   End      "E".
//
// A row has a bit for each motor, lowest first, and is padded to whole 32-bit words. Dials are in
// reading order, and dial n has the motors 2n and 2n + 1.
//
// The hands needn't spell the starting time. If a stream sets the time, it starts at the minute
// before the new one, with the hands as the earlier stream left them.
//
// Each record, including the header, is followed by the CRC-32 of all the records so far, so a
// reader notices one that's damaged, lost or repeated before it acts on it.
import crc
import io
import ./hardware { Count, Grid, ticks_per_minute }
import ./minute { Minute, minutes_per_day }
import ./motor { Motor }
import ./stepper
import ./tape { Burst }
import ./wall { Setup, Wall }

const magic = "CLK1"

pub unique type Writer { checksum: u32 }

pub fn Writer.start<E>(setup: Setup, add: fn([u8]) fails E) -> Writer {
  var header = copy magic.bytes
  for number in [setup.grid.columns, setup.grid.rows, setup.circle, setup.tick_rate] {
    header.put_le16(u16(number))
  }

  header.put_le16(u16(setup.minute.since_midnight))
  for motor in setup.motors {
    header.put_le16(motor.position)
    header.put_le16(motor.slack)
    header.push(if motor.direction is :clockwise { 1 } else { 0 })
  }

  var writer = Writer { checksum: 0 }
  writer.record([header], add)
  writer
}

pub fn Writer.write<E>(edit self, burst: Burst, add: fn([u8]) fails E) {
  ticks = u32(burst.ticks()).le_bytes()
  match burst {
    :rest(_) => @record(["R", ticks], add)
    :pulses(_, directions, rows) => @record(["P", ticks, directions, rows], add)
  }
}

pub fn Writer.finish<E>(take self, add: fn([u8]) fails E) { @record(["E"], add) }

fn Writer.record<E>(edit self, parts: [[u8]], add: fn([u8]) fails E) {
  for part in parts {
    @checksum = crc.crc32(@checksum, part)
    add(part)
  }

  add(@checksum.le_bytes())
}

pub table Damage | message: Str {
  not_a_stream   | "this isn't a step stream"
  truncated      | "the step stream is cut short"
  corrupt        | "the step stream is damaged"
  trailing_bytes | "there's more data after the step stream's end"
}

// Where a stream's bytes come from.
pub trait Source {
  type Failure

  // Returns the next `size` bytes, or fewer if the input ends.
  next_bytes(edit self, size: Size) -> List<u8> fails Self.Failure
}

pub io.Reader is Source {
  fn next_bytes(edit self, size: Size) -> List<u8> fails io.Error {
    _ = @fill(size)
    bytes = copy @buffered().first_items(size)
    @skip(bytes.size)
    bytes
  }
}

type Reader<S: Source> { setup: Setup, input: CheckedInput<S> }

fn Reader.start(take source: S) -> Reader<S> {
  if source.next_bytes(magic.size) != magic.bytes { fail Damage.not_a_stream }
  var input = CheckedInput { source, checksum: crc.crc32(0, magic) }
  fields = input.bytes(10)
  grid = Grid { columns: count_at(fields, 0), rows: count_at(fields, 2) }
  (circle, tick_rate) = (count_at(fields, 4), count_at(fields, 6))
  since_midnight = fields.load_le16(8)
  if since_midnight >= minutes_per_day { fail Damage.corrupt }

  // These are read one at a time, so that a damaged size can't claim more memory than the input.
  var motors = List<Motor>()
  for _ in 0..grid.motors() { motors.push(decode_motor(input.bytes(5), circle)) }
  input.end_record()

  Reader {
    setup: Setup { grid, circle, tick_rate, minute: Minute { since_midnight }, motors },
    input,
  }
}

fn Reader.each_burst<S: Source, E>(take self, handle: fn(Burst) fails E) {
  row_size = stepper.row_size(@setup.motors.size)
  loop {
    match @input.bytes(1)[0] {
      'R' => {
        ticks = @input.ticks(ticks_per_minute(@setup.tick_rate))
        @input.end_record()
        handle(:rest(ticks))
      }
      'P' => {
        ticks = @input.ticks(stepper.max_rows)
        rows = @input.bytes((1 + ticks) * row_size)
        @input.end_record()
        handle(:pulses(ticks, rows[..row_size], rows[row_size..]))
      }
      'E' => break
      else => fail Damage.corrupt
    }
  }

  @input.end_record()
  if not @input.source.next_bytes(1).is_empty() { fail Damage.trailing_bytes }
}

// Returns a simulated wall that has run the whole stream. `run` has to run each burst on it, and
// may stop to look along the way.
pub fn replay<S: Source, E>(take source: S, run: fn(edit Wall, Burst) fails E) -> Wall {
  reader = Reader.start(source)
  var wall = Wall(reader.setup)

  // This lets `run` see the wall as it starts, even if the stream has no bursts.
  run(edit wall, :rest(0))
  reader.each_burst(burst => run(edit wall, burst))
  wall
}

fn count_at(fields: [u8], offset: Size) -> Count {
  Count.of(fields.load_le16(offset)) else fail Damage.corrupt
}

fn decode_motor(fields: [u8], circle: Count) -> Motor {
  position = fields.load_le16(0)
  if position >= circle or fields[4] > 1 { fail Damage.corrupt }
  Motor {
    position,
    slack: fields.load_le16(2),
    direction: if fields[4] == 1 { :clockwise } else { :counterclockwise },
  }
}

type CheckedInput<S: Source> { source: S, checksum: u32 }

fn CheckedInput.bytes(edit self, size: Size) -> List<u8> {
  bytes = @source.next_bytes(size)
  if bytes.size < size { fail Damage.truncated }
  @checksum = crc.crc32(@checksum, bytes)
  bytes
}

fn CheckedInput.ticks(edit self, limit: Int) -> Size {
  ticks = Int(@bytes(4).load_le32(0))
  if ticks > limit { fail Damage.corrupt }
  ticks
}

fn CheckedInput.end_record(edit self) {
  checksum = @source.next_bytes(4).le32(0) else fail Damage.truncated
  if checksum != @checksum { fail Damage.corrupt }
}
