// All that a design file says.
import ./face { Face, Shape }
import ./flourish { Flourish, Pose }
import ./hardware { Hardware }
import ./minute { Leg, Minute }
import ./outline { Mistake, Outline }
import ./schedule { Schedule }

pub data Design { hardware: Hardware, face: Face, flourishes: List<Flourish>, schedule: Schedule? }
  where flourishes.size > 0,
    face.circle == hardware.circle,
    hardware.slack.size == face.grid.motors(),
    every flourish in flourishes { flourish.suits(face) },
    schedule is not some(day) or day.suits(flourishes.size)

pub fn Design.read(text: Str) -> Design {
  sections = Outline.read(text)
  circle = hardware.read_circle(sections)
  layout = Face.read(sections, circle)
  motors = Hardware.read(sections, circle, layout.grid)
  flourishes = sections.all(:flourish).map(section => Flourish.read(section, layout.grid, motors))
  if flourishes.is_empty() { fail Mistake { line: none, message: "there's no flourish" } }
  Design { hardware: motors, face: layout, flourishes, schedule: Schedule.read(sections) }
}

// Returns the place of the flourish that runs during this minute, and so lands on the next.
pub fn Design.turn_during(self, minute: Minute) -> Size {
  claim result < @flourishes.size
  claim if @schedule is some(day) { result == day.landing_on(minute.plus(1)) }

  match @schedule {
    some(day) => day.landing_on(minute.next())
    none => minute.since_midnight % @flourishes.size
  }
}

// Whether the flourish in this place has to fit in this minute. Without a schedule it always does,
// even when it isn't its turn.
pub fn Design.is_judged_during(self, place: Int, minute: Minute) -> Bool {
  @schedule is none or @turn_during(minute) == place
}

// Returns each dial's shape in a pose of the flourish that runs on this leg.
pub fn Design.shapes(self, pose: Pose, leg: Leg) -> List<Shape> {
  claim never panics
  claim if pose is :pattern(shapes) { result == shapes }
  claim if pose.suits(@face) {
    result.size == @face.grid.dials() and face.are_on_circle(result, @hardware.circle)
  }

  match pose {
    :old_time => @face.spell(leg.from)
    :pattern(shapes) => shapes
    :new_time => @face.spell(leg.to)
  }
}
