part of stepper

// A row's word holds the bits of 32 motors, lowest first.
pub proof fn loaded_bits(rows: [u8], stride: Int, row: Int, index: Int) {
  spec at = row * stride + 4 * index

  require 0 <= index, 0 <= at, at + 4 <= rows.size

  spec word = rows.load_le32(at)
  claim every k in 0..motors_per_word {
    has_bit32(word, k) == is_set(rows, stride, row, motors_per_word * index + k)
  }
}

// Storing a word sets the bits of its 32 motors in one row, and no others.
proof fn stored_bit(
  before: [u8],
  after: [u8],
  stride: Int,
  row: Int,
  index: Int,
  word: u32,
  each: Int,
  motor: Int,
) {
  spec at = row * stride + 4 * index

  require 0 <= index, 4 * index + 4 <= stride, 0 <= row, (row + 1) * stride <= after.size
  require 0 <= each, 0 <= motor < 8 * stride
  require after.size == before.size, after.load_le32(at) == word
  require every i in 0..after.size { at <= i < at + 4 or after[i] == before[i] }

  claim is_set(after, stride, each, motor)
    == if each == row and motor / motors_per_word == index {
      has_bit32(word, motor % motors_per_word)
    } else {
      is_set(before, stride, each, motor)
    }

  if each == row and motor / motors_per_word == index { loaded_bits(after, stride, row, index) }
}

proof fn accumulator_keeps_the_remainder(tick: Int, pulses: Int, ticks: Ticks) {
  require 0 <= tick, 0 <= pulses <= ticks

  spec sum = error_after(tick, pulses, ticks) + pulses
  claim 0 <= error_after(tick, pulses, ticks) < ticks
  claim gets_pulse(tick, pulses, ticks) == (sum >= ticks)
  claim error_after(tick + 1, pulses, ticks) == if sum >= ticks { sum - ticks } else { sum }
}

pub proof fn pulses_are_apart(first: Int, second: Int, pulses: Int, ticks: Ticks, gap: Int) {
  require 0 <= first < second, gap > 0, 0 <= pulses <= ticks / gap
  require gets_pulse(first, pulses, ticks), gets_pulse(second, pulses, ticks)

  claim second - first >= gap

  // From just before one pulse until the next, the accumulator gains more than `ticks`.
  prove (second + 1 - first) * pulses > ticks
}
