// Interleaves the pulses of many motors over one move, so that they all finish on its last tick.
//
// Each motor has an error accumulator, as in Bresenham's line algorithm. Every tick adds the
// motor's pulse count to it, and when that reaches the move's tick count, the motor gets a pulse.
part proofs/stepper

import ./gear { Direction }
import ./tape { Burst, Tape }
import ./track { Track }

// A move lasts a minute at most, and a second has at most 65,535 ticks.
pub type Ticks = i32 where 1 <= it <= 60 * 65_535

// The rows that are made at a time, which keeps them in the processor's cache.
pub const max_rows = 1024

// A row is made and read a 32-bit word at a time, with a bit for each motor.
pub const motors_per_word = 32

// The state of as many motors as fill one word of a row.
data Bank {
  pulses: [i32; motors_per_word] = [0; motors_per_word],
  errors: [i32; motors_per_word] = [0; motors_per_word],
}

// Whether the accumulators are as they should be when this many ticks are done.
spec fn Bank.is_at(self, done: Int, ticks: Ticks) -> Bool {
  every k in 0..motors_per_word {
    0 <= @pulses[k] <= ticks and @errors[k] == error_after(done, @pulses[k], ticks)
  }
}

spec fn error_after(done: Int, pulses: Int, ticks: Ticks) -> Int {
  opaque
  done * pulses % ticks
}

// By the end of each tick, a motor has had its share of its pulses, rounded down.
pub spec fn gets_pulse(tick: Int, pulses: Int, ticks: Ticks) -> Bool {
  opaque
  (tick + 1) * pulses / ticks > tick * pulses / ticks
}

// A row has a bit for each motor, lowest first, and is padded to whole 32-bit words.
pub fn row_size(motors: Size) -> Size { motors.ceil_div(motors_per_word) * 4 }

pub fn has_bit(row: [u8], motor: Size) -> Bool {
  require motor < 8 * row.size

  (row[motor / 8] >> (motor % 8)) & 1 == 1
}

pub fn set_bit(edit row: [u8], motor: Size) {
  claim every each in 0..8 * row.size {
    is_set(row, row.size, 0, each) == (each == motor or is_set(old row, row.size, 0, each))
  }

  row[motor / 8] |= u8(1) << (motor % 8)
}

// Whether a motor's bit is set in one of a series of rows.
pub spec fn is_set(rows: [u8], stride: Int, row: Int, motor: Int) -> Bool {
  opaque
  motor >= 0 and rows.get(row * stride + motor / 8) is some(byte) and (byte >> (motor % 8)) & 1 == 1
}

// A motor's pulses, spread evenly over a move.
pub spec fn spread(pulses: Int, direction: Direction, ticks: Ticks) -> Track {
  range_list(0, ticks)
    .map(tick => if gets_pulse(tick, pulses, ticks) { some(direction) } else { none })
}

// Sends each motor its pulses, in bursts of up to `max_rows` ticks.
pub fn interleave<E>(
  pulses: [Size],
  directions: [u8],
  ticks: Ticks,
  edit sent: Tape,
  emit: fn(Burst) fails E,
) {
  require pulses.all(count => count <= ticks), directions.size == row_size(pulses.size)
  proved require sent.size == pulses.size

  claim sent.size == pulses.size
  claim if succeeds {
    every motor, count in pulses {
      sent[motor] == (old sent)[motor] + spread(count, tape.direction_in(directions, motor), ticks)
    }
  }

  var banks = load_banks(pulses, ticks)
  stride = row_size(pulses.size)
  var rows = List.filled(min(max_rows, Int(ticks)) * stride, u8(0))
  var done: Size = 0
  while done < ticks {
    invariant done <= ticks and sent.size == pulses.size and are_running(banks, pulses, ticks, done)
    invariant every motor in 0..pulses.size {
      sent[motor]
        == (old sent)[motor]
          + spread(pulses[motor], tape.direction_in(directions, motor), ticks)[..done]
    }

    count = min(max_rows, ticks - done)
    run_banks(edit banks, pulses, ticks, proof_only(done), count, edit rows[..count * stride])
    burst = Burst.pulses(count, directions, rows[..count * stride])
    prove every motor in 0..pulses.size {
      burst.track(motor)
        == spread(pulses[motor], tape.direction_in(directions, motor), ticks)[done..done + count]
    }

    tape.send(burst, edit sent, emit)
    done += count
  }
}

// Whether the banks hold these motors, and have run for `done` ticks.
spec fn are_running(banks: [Bank], pulses: [Size], ticks: Ticks, done: Int) -> Bool {
  banks.size == pulses.size.ceil_div(motors_per_word)
    and (every bank in banks { bank.is_at(done, ticks) })
    and every motor, count in pulses {
      banks[motor / motors_per_word].pulses[motor % motors_per_word] == count
    }
}

fn load_banks(pulses: [Size], ticks: Ticks) -> List<Bank> {
  proved require every count in pulses { count <= ticks }

  claim are_running(result, pulses, ticks, 0)

  var banks = List.filled(pulses.size.ceil_div(motors_per_word), Bank {})
  for motor, count in pulses {
    invariant every bank in banks {
      every k in 0..motors_per_word { 0 <= bank.pulses[k] <= ticks and bank.errors[k] == 0 }
    }

    banks[motor / motors_per_word].pulses[motor % motors_per_word] = i32(count)
  }

  banks
}

// Writes the rows of the next `count` ticks.
fn run_banks(
  edit banks: [Bank],
  pulses: [Size],
  ticks: Ticks,
  done: ProofOnly<Size>,
  count: Size,
  edit rows: [u8],
) {
  proved require are_running(banks, pulses, ticks, done), rows.size == count * row_size(pulses.size)

  claim are_running(banks, pulses, ticks, done + count)
  claim every row in 0..count {
    every motor in 0..pulses.size {
      is_set(rows, row_size(pulses.size), row, motor)
        == gets_pulse(done + row, pulses[motor], ticks)
    }
  }

  stride = row_size(pulses.size)
  for i in 0..banks.size {
    // The banks before this one have run these ticks.
    invariant every j in 0..i { banks[j].is_at(done + count, ticks) }

    // A bank leaves the words of the banks before it alone.
    invariant every row in 0..count {
      every motor in 0..min(motors_per_word * i, pulses.size) {
        is_set(rows, stride, row, motor) == gets_pulse(done + row, pulses[motor], ticks)
      }
    }

    banks[i].run(i, ticks, proof_only(done), count, edit rows, stride)
  }
}

// Writes word `index` of the next `count` rows. The accumulators stay in vector registers.
simd fn Bank.run(
  edit self,
  index: Size,
  ticks: Ticks,
  done: ProofOnly<Size>,
  count: Size,
  edit rows: [u8],
  stride: Size,
) {
  proved require @is_at(done, ticks), 4 * index + 4 <= stride, rows.size == count * stride

  claim never allocates
  claim never panics
  claim @pulses == old @pulses and @is_at(done + count, ticks)
  claim every row in 0..count {
    every motor in 0..8 * stride {
      is_set(rows, stride, row, motor)
        == if motor / motors_per_word == index {
          gets_pulse(done + row, @pulses[motor % motors_per_word], ticks)
        } else {
          is_set(old rows, stride, row, motor)
        }
    }
  }

  pulses = @pulses
  var errors = @errors
  for row in 0..count {
    invariant every k in 0..motors_per_word {
      errors[k] == error_after(done + row, pulses[k], ticks)
    }

    invariant every each in 0..count {
      every motor in 0..8 * stride {
        is_set(rows, stride, each, motor)
          == if each < row and motor / motors_per_word == index {
            gets_pulse(done + each, pulses[motor % motors_per_word], ticks)
          } else {
            is_set(old rows, stride, each, motor)
          }
      }
    }

    var word = u32(0)
    for k in 0..motors_per_word {
      invariant every j in 0..k { errors[j] == error_after(done + row + 1, pulses[j], ticks) }
      invariant every j in 0..motors_per_word {
        has_bit32(word, j) == (j < k and gets_pulse(done + row, pulses[j], ticks))
      }

      (error, is_due) = accumulate(errors[k], pulses[k], ticks)
      proof accumulator_keeps_the_remainder(done + row, pulses[k], ticks)
      errors[k] = error
      word |= if is_due { u32(1) << k } else { 0 }
    }

    store_word(edit rows, stride, row, index, word)
  }

  @errors = errors
}

inline fn store_word(edit rows: [u8], stride: Size, row: Size, index: Size, word: u32) {
  proved require 4 * index + 4 <= stride, (row + 1) * stride <= rows.size

  claim every each in 0..rows.size {
    every motor in 0..8 * stride {
      is_set(rows, stride, each, motor)
        == if each == row and motor / motors_per_word == index {
          has_bit32(word, motor % motors_per_word)
        } else {
          is_set(old rows, stride, each, motor)
        }
    }
  } by {
    stored_bit(old rows, rows, stride, row, index, word, each, motor)
  }

  rows.store_le32(row * stride + 4 * index, word)
}

// Runs one motor for one tick, and returns its new error and whether it gets a pulse. The operators
// spare the vector loop an overflow test, and the claim shows that they never wrap.
inline fn accumulate(error: i32, pulses: i32, ticks: Ticks) -> (i32, Bool) {
  claim if 0 <= error < ticks and 0 <= pulses <= ticks {
    0 <= result.0 < ticks and result.0 == error + pulses - (if result.1 { ticks } else { 0 })
  }

  sum = error +% pulses
  is_due = sum >= ticks
  (if is_due { sum -% ticks } else { sum }, is_due)
}
