// Judges each flourish before the wall moves, by trying it on every minute that it may run in.
// A flourish is given by its place in the design.
import ./design { Design }
import ./dial
import ./flourish { Move, Pose }
import ./hardware { DialPlace, ticks_per_minute }
import ./minute { Leg, Minute, whole_day }

// The most pulses that a move can ask of one motor, and where and when it first does.
data Peak { pulses: Int, dial: Size, leg: Leg }

// No time is due if the move is the same all day.
pub data Shortfall { line: Int, column: Int, row: Int, due: Minute?, needed: Int, possible: Int }

pub type Verdict = accepted(percent_of_limit: Int) | not_scheduled | too_long | too_fast(Shortfall)

pub fn Verdict.is_rejection(self) -> Bool { self is :too_long | :too_fast(_) }

pub Verdict is Shown {
  fn text(self) -> Text {
    match self {
      :accepted(percent) => "accepted, and uses up to {percent}% of a motor's steps"
      :not_scheduled => "not scheduled"
      :too_long => "rejected: its moves add up to more than a minute"
      :too_fast(Shortfall { line, column, row, due, needed, possible }) => {
        when = if due is some(time) { " on the way to {time}" } else { "" }
        "rejected: line {line} has time for {possible} steps, but the dial in column {column}, "
          + "row {row} may need {needed}{when}"
      }
    }
  }
}

// Which hand is where, and which way it last turned, depend on all that the wall has done before.
// At worst, a dial's longer journey falls to its slacker motor, and starts by reversing.
pub spec fn worst_pulses(design: Design, from: Pose, move: Move, leg: Leg, index: Int) -> Int {
  require from.suits(design.face), move.to.suits(design.face), 0 <= index < design.face.grid.dials()

  hardware = design.hardware
  (start, end) = (design.shapes(from, leg)[index], design.shapes(move.to, leg)[index])
  travel = dial.pair(start, move.aims(end), hardware.hands, hardware.circle).longest()
  if travel == 0 {
    0
  } else {
    travel + max(hardware.slack[2 * index], hardware.slack[2 * index + 1])
  }
}

// Whether the move has time for the most pulses that any dial may need.
pub spec fn has_steps_for(design: Design, leg: Leg, from: Pose, move: Move) -> Bool {
  require from.suits(design.face), move.to.suits(design.face)

  every index in 0..design.face.grid.dials() {
    worst_pulses(design, from, move, leg, index) <= move.ticks / design.hardware.pulse_gap()
  }
}

// Whether the flourish lasts a minute at most, and each of its moves has time on this leg.
pub spec fn fits(design: Design, place: Int, leg: Leg) -> Bool {
  require 0 <= place < design.flourishes.size

  flourish = design.flourishes[place]
  flourish.moves.sum(move => i128(move.ticks)) <= 60 * design.hardware.tick_rate
    and every done, move in flourish.moves {
      has_steps_for(design, leg, flourish.pose_after(done), move)
    }
}

pub spec fn always_fits(design: Design, place: Int) -> Bool {
  require 0 <= place < design.flourishes.size

  every minute: Minute {
    if design.is_judged_during(place, minute) { fits(design, place, minute.leg()) }
  }
}

// Whether the design has a schedule that gives this flourish no time.
pub spec fn is_draft(design: Design, place: Int) -> Bool {
  every minute: Minute { not design.is_judged_during(place, minute) }
}

// Whether no flourish is rejected.
pub spec fn passes(design: Design) -> Bool {
  every place in 0..design.flourishes.size { is_draft(design, place) or always_fits(design, place) }
}

pub fn judge(design: Design, place: Size) -> Verdict {
  require place < design.flourishes.size

  claim (result is :not_scheduled) == is_draft(design, place)
  claim (result is :accepted(_)) == (not is_draft(design, place) and always_fits(design, place))

  minutes = judged_minutes(design, place)
  if minutes.is_empty() { return :not_scheduled }
  judge_on(design, place, minutes.map(minute => minute.leg()))
}

pub fn judge_on(design: Design, place: Size, legs: [Leg]) -> Verdict {
  require place < design.flourishes.size, legs.size > 0

  claim result is not :not_scheduled
  claim (result is :accepted(_)) == every leg in legs { fits(design, place, leg) }

  flourish = design.flourishes[place]
  if flourish.ticks() > ticks_per_minute(design.hardware.tick_rate) { return :too_long }

  var percent = 0
  for index, move in flourish.moves {
    invariant every leg in legs {
      every done in 0..index {
        has_steps_for(design, leg, flourish.pose_after(done), flourish.moves[done])
      }
    }

    from: Pose = if index == 0 { :old_time } else { flourish.moves[index - 1].to }

    // A move between two patterns is the same on every leg.
    varies = not (from is :pattern(_) and move.to is :pattern(_))
    peak = find_peak(design, from, move, if varies { legs } else { legs[..1] })
    possible = move.ticks / design.hardware.pulse_gap()
    if peak.pulses > possible {
      DialPlace { column, row } = design.face.grid.place_of_dial(peak.dial)
      return :too_fast(Shortfall {
        line: move.line,
        column,
        row,
        due: if varies { peak.leg.to } else { none },
        needed: peak.pulses,
        possible,
      })
    }

    if peak.pulses > 0 {
      percent = max(percent, (100 * peak.pulses).ceil_div(possible))
    }
  }

  :accepted(percent)
}

fn judged_minutes(design: Design, place: Size) -> List<Minute> {
  claim every minute: Minute { result.has(minute) == design.is_judged_during(place, minute) }

  whole_day().filter(each => design.is_judged_during(place, each))
}

// Whether a dial does need the peak's pulses, on the leg that it names.
spec fn Peak.is_reached(self, design: Design, from: Pose, move: Move) -> Bool {
  require from.suits(design.face), move.to.suits(design.face)

  @pulses == 0
    or (@dial < design.face.grid.dials()
      and @pulses == worst_pulses(design, from, move, @leg, @dial))
}

fn find_peak(design: Design, from: Pose, move: Move, legs: [Leg]) -> Peak {
  proved require from.suits(design.face), move.to.suits(design.face), legs.size > 0

  claim every leg in legs {
    every index in 0..design.face.grid.dials() {
      worst_pulses(design, from, move, leg, index) <= result.pulses
    }
  }

  claim result.is_reached(design, from, move) and legs.has(result.leg)

  hardware = design.hardware
  var peak = Peak { pulses: 0, dial: 0, leg: legs[0] }
  for leg in legs {
    invariant peak.pulses >= 0 and peak.is_reached(design, from, move) and legs.has(peak.leg)

    ends = design.shapes(move.to, leg)
    spec earlier = peak.pulses
    for index, starts in design.shapes(from, leg) {
      invariant peak.pulses >= earlier and peak.is_reached(design, from, move)
      invariant every each in 0..index {
        worst_pulses(design, from, move, leg, each) <= peak.pulses
      }

      travel = dial.pair(starts, move.aims(ends[index]), hardware.hands, hardware.circle).longest()
      pulses = travel + max(hardware.slack[2 * index], hardware.slack[2 * index + 1])
      if travel > 0 and pulses > peak.pulses { peak = Peak { pulses, dial: index, leg } }
    }
  }

  peak
}
