// Judges each flourish before the wall moves, by trying it on every minute of the day.
import ./design { Design }
import ./dial
import ./flourish { Flourish, Move, Pose }
import ./minute { Minute, minutes_per_day }

// The most pulses that a move can ask of one motor, and where and when it first does. There's no
// minute if the move is the same all day.
data Peak { pulses: Int, dial: Size, minute: Minute? }

pub data Shortfall { line: Int, column: Int, row: Int, due: Minute?, needed: Int, possible: Int }

pub type Verdict = accepted(percent_of_limit: Int) | too_long | too_fast(Shortfall)

pub Verdict is Shown {
  fn text(self) -> Text {
    match self {
      :accepted(percent) => "accepted, and uses up to {percent}% of a motor's steps"
      :too_long => "rejected: its moves add up to more than a minute"
      :too_fast(Shortfall { line, column, row, due, needed, possible }) => {
        when = if due is some(time) { " on the way to {time}" } else { "" }
        "rejected: line {line} has time for {possible} steps, but the dial in column {column}, "
          + "row {row} may need {needed}{when}"
      }
    }
  }
}

// Which hand is where, and which way it last turned, depend on all that the wall has done before.
// At worst, a dial's longer journey falls to its slacker motor, and starts by reversing.
pub spec fn worst_pulses(
  design: Design,
  from: Pose,
  move: Move,
  minute: Minute,
  index: Int,
) -> Int {
  require from.suits(design.face), move.to.suits(design.face), 0 <= index < design.face.grid.dials()

  hardware = design.hardware
  (start, end) = (design.shapes(from, minute)[index], design.shapes(move.to, minute)[index])
  travel = dial.pair(start, move.aims(end), hardware.hands, hardware.circle).longest()
  if travel == 0 {
    0
  } else {
    travel + max(hardware.slack[2 * index], hardware.slack[2 * index + 1])
  }
}

// Whether this many pulses are enough for every dial, in every minute of the day.
pub spec fn is_enough(pulses: Int, design: Design, from: Pose, move: Move) -> Bool {
  require from.suits(design.face), move.to.suits(design.face)

  every minute: Minute {
    every index in 0..design.face.grid.dials() {
      worst_pulses(design, from, move, minute, index) <= pulses
    }
  }
}

pub spec fn always_fits(design: Design, flourish: Flourish) -> Bool {
  require flourish.suits(design.face)

  flourish.moves.sum(move => Int(move.ticks)) <= 60 * design.hardware.tick_rate
    and every done, move in flourish.moves {
      is_enough(move.ticks / design.hardware.pulse_gap(), design, flourish.pose_after(done), move)
    }
}

pub fn judge(design: Design, flourish: Flourish) -> Verdict {
  proved require flourish.suits(design.face)

  claim (result is :accepted(_)) == always_fits(design, flourish)

  if flourish.ticks() > 60 * design.hardware.tick_rate { return :too_long }

  var percent = 0
  for index, move in flourish.moves {
    invariant every done in 0..index {
      is_enough(
        flourish.moves[done].ticks / design.hardware.pulse_gap(),
        design,
        flourish.pose_after(done),
        flourish.moves[done],
      )
    }

    from: Pose = if index == 0 { :old_time } else { flourish.moves[index - 1].to }
    peak = find_peak(design, from, move)
    possible = move.ticks / design.hardware.pulse_gap()
    if peak.pulses > possible {
      return :too_fast(Shortfall {
        line: move.line,
        column: peak.dial % design.face.grid.columns + 1,
        row: peak.dial / design.face.grid.columns + 1,
        due: peak.minute?.next(),
        needed: peak.pulses,
        possible,
      })
    }

    if peak.pulses > 0 {
      percent = max(percent, (100 * peak.pulses).ceil_div(possible))
    }
  }

  :accepted(percent)
}

// Whether a dial does need the peak's pulses, in the minute that it names.
spec fn Peak.is_reached(self, design: Design, from: Pose, move: Move) -> Bool {
  require from.suits(design.face), move.to.suits(design.face)

  minute = @minute else Minute { since_midnight: 0 }
  @pulses == 0
    or (@dial < design.face.grid.dials()
      and @pulses == worst_pulses(design, from, move, minute, @dial))
}

fn find_peak(design: Design, from: Pose, move: Move) -> Peak {
  proved require from.suits(design.face), move.to.suits(design.face)

  claim is_enough(result.pulses, design, from, move)
  claim result.is_reached(design, from, move)

  hardware = design.hardware
  varies = not (from is :pattern(_) and move.to is :pattern(_))
  var peak = Peak { pulses: 0, dial: 0, minute: none }
  for since_midnight in 0..(if varies { minutes_per_day } else { 1 }) {
    invariant peak.pulses >= 0 and peak.is_reached(design, from, move)
    invariant every minute: Minute {
      every each in 0..design.face.grid.dials() {
        if minute.since_midnight < since_midnight {
          worst_pulses(design, from, move, minute, each) <= peak.pulses
        }
      }
    }

    now = Minute { since_midnight }
    ends = design.shapes(move.to, now)
    spec earlier = peak.pulses
    for index, starts in design.shapes(from, now) {
      invariant peak.pulses >= earlier and peak.is_reached(design, from, move)
      invariant every each in 0..index {
        worst_pulses(design, from, move, now, each) <= peak.pulses
      }

      travel = dial.pair(starts, move.aims(ends[index]), hardware.hands, hardware.circle).longest()
      pulses = travel + max(hardware.slack[2 * index], hardware.slack[2 * index + 1])
      if travel > 0 and pulses > peak.pulses {
        peak = Peak { pulses, dial: index, minute: if varies { now } else { none } }
      }
    }
  }

  // A move between two patterns is the same in every minute.
  prove every minute: Minute {
    every each in 0..design.face.grid.dials() {
      varies
        or worst_pulses(design, from, move, minute, each)
          == worst_pulses(design, from, move, Minute { since_midnight: 0 }, each)
    }
  }

  peak
}
