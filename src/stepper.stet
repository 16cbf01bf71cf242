// Interleaves the pulses of many motors over one move, so that they all finish on its last tick.
//
// Each motor has an error accumulator, as in Bresenham's line algorithm. Every tick adds the
// motor's pulse count to it, and when that reaches the move's tick count, the motor gets a pulse.

// A move lasts a minute at most, and a second has at most 65,535 ticks.
pub type Ticks = i32 where 1 <= it <= 60 * 65_535

// The rows that are made at a time, which keeps them in the processor's cache.
pub const max_rows = 1024

const lanes = 32

// The state of as many motors as fill one word of a row.
data Bank { pulses: [i32; lanes] = [0; lanes], errors: [i32; lanes] = [0; lanes] }

// A row has a bit for each motor, lowest first, and is padded to whole 32-bit words.
pub fn row_size(motors: Size) -> Size { motors.ceil_div(lanes) * 4 }

pub fn has_bit(row: [u8], motor: Size) -> Bool { (row[motor / 8] >> (motor % 8)) & 1 == 1 }

pub fn set_bit(edit row: [u8], motor: Size) { row[motor / 8] |= u8(1) << (motor % 8) }

// Passes `emit` a row for each tick, up to `max_rows` at a time. A set bit is a pulse.
pub fn interleave<E>(pulses: [Size], ticks: Ticks, emit: fn([u8]) fails E) {
  require pulses.all(count => count <= ticks)

  var banks = List.filled(pulses.size.ceil_div(lanes), Bank {})
  for motor, count in pulses { banks[motor / lanes].pulses[motor % lanes] = i32(count) }

  stride = row_size(pulses.size)
  var rows = List.filled(min(max_rows, Int(ticks)) * stride, u8(0))
  for done in 0..Int(ticks) by max_rows {
    count = min(max_rows, ticks - done)
    for i in 0..banks.size { banks[i].run(ticks, count, edit rows[4 * i..], stride) }
    emit(rows[..count * stride])
  }
}

// Writes this bank's word of the next `count` rows. The accumulators stay in vector registers.
simd fn Bank.run(edit self, ticks: Ticks, count: Size, edit rows: [u8], stride: Size) {
  claim never allocates

  pulses = @pulses
  var errors = @errors
  for row in 0..count {
    var word = u32(0)
    for k in 0..lanes {
      (error, is_due) = accumulate(errors[k], pulses[k], ticks)
      errors[k] = error
      word |= if is_due { u32(1) << k } else { 0 }
    }

    rows.store_le32(row * stride, word)
  }

  @errors = errors
}

// Runs one motor for one tick, and returns its new error and whether it gets a pulse. The operators
// spare the vector loop an overflow test, and the claim shows that they never wrap.
inline fn accumulate(error: i32, pulses: i32, ticks: Ticks) -> (i32, Bool) {
  claim if 0 <= error < ticks and 0 <= pulses <= ticks {
    0 <= result.0 < ticks and result.0 == error + pulses - (if result.1 { ticks } else { 0 })
  }

  sum = error +% pulses
  is_due = sum >= ticks
  (if is_due { sum -% ticks } else { sum }, is_due)
}

// Runs one motor through any move that has `gap` ticks for each pulse. It gets exactly its pulses,
// the last of them on the last tick, and none comes within `gap` ticks of another or of the move
// before. Nothing calls this, as it's only here for its claim.
pub fn arrives_on_the_last_tick(pulses: i32, ticks: Ticks, gap: Ticks) -> Bool {
  require 0 <= pulses <= ticks / gap

  claim result

  var error = i32(0), sent = 0, waited = 0
  for tick in 0..Int(ticks) {
    invariant 0 <= error < ticks and sent * ticks + error == tick * pulses
    invariant pulses == 0 or error < (waited + 1) * pulses

    (next_error, is_due) = accumulate(error, pulses, ticks)
    error = next_error
    waited += 1
    if is_due {
      if waited < gap { return false }
      sent += 1
      waited = 0
    }
  }

  sent == pulses and (pulses == 0 or waited == 0)
}
