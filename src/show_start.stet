// How a show starts: on a time, or where an earlier stream ended, and then perhaps on a new time.
part of show

// A flourish doesn't fit. If it fits its usual minute, but not a jump to a new time, `set_from` is
// the time that the wall shows.
pub data Rejection { flourish: Text, verdict: Verdict, set_from: Minute? = none }

pub Rejection is Shown {
  fn text(self) -> Text {
    jump = if @set_from is some(shown) { ", when the time is set from {shown}" } else { "" }
    "{@flourish}: {@verdict}{jump}"
  }
}

pub table Mismatch | message: Str {
  hardware         | "the earlier stream is for a wall of another size, or with other gears"
  face             | "the earlier stream doesn't end on this design's digits"
}

// Starts with the hands spelling this minute, each having last turned clockwise.
pub fn Show.new(design: Design, minute: Minute) -> Show {
  claim succeeds == rehearsal.passes(design)
  claim if succeeds {
    result.design == design and result.is_on(minute) and result.is_at_start()
  }

  Show.begin(design, minute, homed_motors(design, minute))
}

// Starts where an earlier stream left the wall, with any hands that have traded places, and each
// gear on the side of its slack that it was left on.
pub fn Show.resume(design: Design, setup: Setup) -> Show {
  claim succeeds
    == (setup.grid == design.face.grid
      and setup.circle == design.hardware.circle
      and are_posed(setup.motors, design.face.spell(setup.minute), design.hardware)
      and rehearsal.passes(design))
  claim if succeeds { result.design == design and result.is_on(setup.minute) }
  claim if succeeds { result.motors == setup.motors and result.is_at_start() }

  if setup.grid != design.face.grid
      or setup.circle != design.hardware.circle
      or setup.motors.map(motor => motor.slack) != design.hardware.slack {
    fail Mismatch.hardware
  }

  // The rehearsal only covers flourishes that start from the digits.
  for index, shape in design.face.spell(setup.minute) {
    (first, second) = (setup.motors[2 * index].position, setup.motors[2 * index + 1].position)
    has_traded = design.hardware.hands is :interchangeable and shape == [second, first]
    if shape != [first, second] and not has_traded { fail Mismatch.face }
  }

  Show.begin(design, setup.minute, setup.motors)
}

// Whether this is both the show's time and the one that its hands spell.
spec fn Show.is_on(self, time: Minute) -> Bool { @minute == time and @shown == time }

spec fn Show.is_at_start(self) -> Bool {
  @start == @motors and every each in @sent { each.size == 0 }
}

fn Show.begin(design: Design, minute: Minute, take motors: List<Motor>) -> Show {
  proved require are_posed(motors, design.face.spell(minute), design.hardware)

  claim succeeds == rehearsal.passes(design)
  claim if succeeds { result.design == design and result.is_on(minute) }
  claim if succeeds { result.motors == motors and result.is_at_start() }

  for place, flourish in design.flourishes {
    verdict = rehearsal.judge(design, place)
    if verdict.is_rejection() { fail Rejection { flourish: flourish.name, verdict } }
  }

  Show {
    design,
    minute,
    shown: minute,
    start: proof_only(motors),
    sent: proof_only(motors.map(_ => Track())),
    motors,
  }
}

fn homed_motors(design: Design, minute: Minute) -> List<Motor> {
  claim are_posed(result, design.face.spell(minute), design.hardware)

  shapes = design.face.spell(minute)
  List.filled_by(design.face.grid.motors(), i => {
    Motor { position: shapes[i / 2][i % 2], slack: design.hardware.slack[i], direction: :clockwise }
  })
}

// Has the coming minute land on this time. It starts from the digits that the wall shows, which the
// rehearsal didn't try, so its flourish is judged again.
pub fn Show.set_time(edit self, time: Minute) {
  spec jump = Leg { from: old @shown, to: time }

  claim succeeds == rehearsal.fits(@design, @design.turn_during(time.previous()), jump)
  claim if succeeds { @leg() == jump and @minute.plus(1) == time }

  // Only the clock changes, so there's no homing.
  claim identical(self, Show { ..old self, minute: @minute })

  // Setting the time that was coming anyway is never refused, and changes nothing.
  claim if time == (old @minute).plus(1) { succeeds and identical(self, old self) }
  claim if fails { identical(self, old self) }

  place = @design.turn_during(time.previous())
  verdict = rehearsal.judge_on(@design, place, [Leg { from: @shown, to: time }])
  if verdict.is_rejection() {
    fail Rejection { flourish: @design.flourishes[place].name, verdict, set_from: @shown }
  }

  @minute = time.previous()
}
