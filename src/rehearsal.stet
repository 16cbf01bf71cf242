// Judges each flourish before the wall moves, by trying it on every minute of the day.
import ./design { Design }
import ./dial
import ./flourish { Flourish, Move, Pose }
import ./minute { Minute, minutes_per_day }

// The most pulses that a move can ask of one motor, and where and when it first does. There's no
// minute if the move is the same all day.
data Peak { pulses: Int, dial: Size, minute: Minute? }

pub data Shortfall { line: Int, column: Int, row: Int, due: Minute?, needed: Int, possible: Int }

pub type Verdict = accepted(percent_of_limit: Int) | too_long | too_fast(Shortfall)

pub Verdict is Shown {
  fn text(self) -> Text {
    match self {
      :accepted(percent) => "accepted, and uses up to {percent}% of a motor's steps"
      :too_long => "rejected: its moves add up to more than a minute"
      :too_fast(Shortfall { line, column, row, due, needed, possible }) => {
        when = if due is some(time) { " on the way to {time}" } else { "" }
        "rejected: line {line} has time for {possible} steps, but the dial in column {column}, "
          + "row {row} may need {needed}{when}"
      }
    }
  }
}

pub fn judge(design: Design, flourish: Flourish) -> Verdict {
  if flourish.ticks() > 60 * design.hardware.tick_rate { return :too_long }

  var percent = 0
  for index, move in flourish.moves {
    from: Pose = if index == 0 { :old_time } else { flourish.moves[index - 1].to }
    peak = find_peak(design, from, move)
    possible = move.ticks / design.hardware.pulse_gap()
    if peak.pulses > possible {
      return :too_fast(Shortfall {
        line: move.line,
        column: peak.dial % design.face.grid.columns + 1,
        row: peak.dial / design.face.grid.columns + 1,
        due: peak.minute?.next(),
        needed: peak.pulses,
        possible,
      })
    }

    if peak.pulses > 0 {
      percent = max(percent, (100 * peak.pulses).ceil_div(possible))
    }
  }

  :accepted(percent)
}

// Which hand is where, and which way it last turned, depend on all that the wall has done before.
// So this supposes that a dial's longer journey falls to its slacker motor, and starts by
// reversing.
fn find_peak(design: Design, from: Pose, move: Move) -> Peak {
  hardware = design.hardware
  varies = not (from is :pattern(_) and move.to is :pattern(_))
  var peak = Peak { pulses: 0, dial: 0, minute: none }
  for since_midnight in 0..(if varies { minutes_per_day } else { 1 }) {
    now = Minute { since_midnight }
    ends = design.shapes(move.to, now)
    for index, starts in design.shapes(from, now) {
      travel = dial.pair(starts, move.aims(ends[index]), hardware.hands, hardware.circle).longest()
      pulses = travel + max(hardware.slack[2 * index], hardware.slack[2 * index + 1])
      if travel > 0 and pulses > peak.pulses {
        peak = Peak { pulses, dial: index, minute: if varies { now } else { none } }
      }
    }
  }

  peak
}
