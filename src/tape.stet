// What the motors are sent, and a record of it that lets claims speak of the real stream.
import ./gear { Direction }
import ./stepper { is_set }
import ./track { Track }

// What the motors are sent over some ticks. `rows` has a row of pulses for each tick, and
// `directions` is one row, with a bit set for each motor that turns clockwise.
pub type Burst = rest(ticks: Size) | pulses(ticks: Size, directions: [u8], rows: [u8])

pub fn Burst.ticks(self) -> Size {
  match self {
    :rest(ticks) | :pulses(ticks, _, _) => ticks
  }
}

pub spec fn direction_in(directions: [u8], motor: Int) -> Direction {
  if is_set(directions, directions.size, 0, motor) { :clockwise } else { :counterclockwise }
}

pub spec fn Burst.pulse(self, tick: Int, motor: Int) -> Direction? {
  :pulses(_, directions, rows) = self else return none
  if is_set(rows, directions.size, tick, motor) { direction_in(directions, motor) } else { none }
}

pub spec fn Burst.track(self, motor: Int) -> Track {
  range_list(0, @ticks()).map(tick => @pulse(tick, motor))
}

// All that each motor has been sent. It's never stored, so it costs nothing.
pub type Tape = ProofOnly<List<Track>>

pub spec fn continues(earlier: [Track], sent: [Track]) -> Bool {
  sent.size == earlier.size
    and every motor in 0..sent.size { earlier[motor].is_prefix_of(sent[motor]) }
}

// Whether every motor has been sent just this many more ticks.
pub spec fn has_grown(earlier: [Track], sent: [Track], ticks: Int) -> Bool {
  continues(earlier, sent)
    and every motor in 0..sent.size { sent[motor].size == earlier[motor].size + ticks }
}

// What each motor has been sent since an earlier time.
pub spec fn since(earlier: [Track], sent: [Track]) -> [Track] {
  require continues(earlier, sent)

  range_list(0, sent.size).map(motor => sent[motor][earlier[motor].size..])
}

// Whether each motor has been sent just this many more pulses.
pub spec fn has_gained(earlier: [Track], sent: [Track], pulses: [Int]) -> Bool {
  sent.size == earlier.size and pulses.size == sent.size and every motor, count in pulses {
    track.pulse_count(sent[motor]) == track.pulse_count(earlier[motor]) + count
  }
}

// Every burst has to leave through here, or the claims won't see it.
pub fn send<E>(burst: Burst, edit sent: Tape, emit: fn(Burst) fails E) {
  claim sent.size == (old sent).size
  claim every motor in 0..sent.size { sent[motor] == (old sent)[motor] + burst.track(motor) }

  sent = proof_only(range_list(0, sent.size).map(motor => sent[motor] + burst.track(motor)))
  emit(burst)
}
