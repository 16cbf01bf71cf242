// The controller, which turns a design into pulses, a minute at a time. This file goes through a
// minute. show_start.stet has the ways to start, and show_move.stet turns one move into pulses.
part show_start, show_move, proofs/show

import ./design { Design }
import ./dial
import ./face { Shape }
import ./flourish { Flourish, Move, Pose }
import ./hardware { Hardware, ticks_per_minute }
import ./minute { Leg, Minute }
import ./motor { Motor }
import ./rehearsal { Verdict }
import ./stepper { Ticks }
import ./tape { Burst, Tape }
import ./track { Track }
import ./wall { Setup }

// What a minute asks of the wall: the pulses for each motor, and the ticks before its flourish.
pub data Cost { flourish: Text, pulses: List<Int>, rest: Int }

// The fields are private, so there's no Show of a design that hasn't passed its rehearsal.
pub type Show {
  design: Design,
  pub readonly minute: Minute,
  shown: Minute,  // What the hands spell. It's `minute`, unless the time has just been set.
  motors: List<Motor>,
  start: ProofOnly<List<Motor>>,
  sent: Tape,
}
  claim rehearsal.passes(@design)
  // The coming flourish fits from the digits that are really on the wall.
  claim rehearsal.fits(@design, @design.turn_during(@minute), @leg())
  // On the minute, every hand is on the exact step that spells the time that it last landed on.
  claim are_posed(@motors, @design.face.spell(@shown), @design.hardware)
  // All the pulses since the start really have put the hands there, and none came too fast.
  claim all_follow(@motors, @start, @sent, @design.hardware)

pub fn Show.setup(self) -> Setup {
  claim result.motors == @motors and result.minute == @minute
  claim result.grid == @design.face.grid and result.circle == @design.hardware.circle
  claim result.tick_rate == @design.hardware.tick_rate

  Setup {
    grid: @design.face.grid,
    circle: @design.hardware.circle,
    tick_rate: @design.hardware.tick_rate,
    minute: @minute,
    motors: @motors,
  }
}

fn Show.leg(self) -> Leg { Leg { from: @shown, to: @minute.next() } }

fn Show.coming_flourish(self) -> read Flourish { @design.flourishes[@design.turn_during(@minute)] }

// The ticks that the wall rests for, until the coming flourish has just enough time left to finish.
fn Show.coming_rest(self) -> Int {
  ticks_per_minute(@design.hardware.tick_rate) - Int(@coming_flourish().ticks())
}

spec fn outcome_of(design: Design, leg: Leg, moves: [Move], motors: [Motor]) -> Outcome {
  claim result.motors.size == motors.size and result.pulses.size == motors.size

  move = moves.last() else return Outcome { motors, pulses: motors.map(_ => 0) }
  before = outcome_of(design, leg, moves[..moves.size - 1], motors)
  step = outcome_of_move(design, leg, move, before.motors)
  Outcome {
    motors: step.motors,
    pulses: range_list(0, motors.size).map(i => before.pulses[i] + step.pulses[i]),
  }
}

// The outcome of the flourish that the design gives the coming minute. `run_minute` and
// `count_minute` both claim it, which is why a plan agrees with the stream.
spec fn Show.outcome(self) -> Outcome {
  outcome_of(@design, @leg(), @design.flourishes[@design.turn_during(@minute)].moves, @motors)
}

// Runs one minute, which is a rest and then a flourish.
pub fn Show.run_minute<E>(edit self, emit: fn(Burst) fails E) {
  claim @design == old @design
  claim if succeeds {
    @minute.since_midnight == (old @minute.since_midnight + 1) % (24 * 60) and @shown == @minute
  }

  claim if fails { @minute == old @minute and @shown == old @shown }
  claim @start == old @start
  claim if succeeds {
    tape.has_grown(old @sent, @sent, 60 * @design.hardware.tick_rate)
  }

  claim if succeeds {
    @motors == (old self).outcome().motors
      and tape.has_gained(old @sent, @sent, (old self).outcome().pulses)
  }

  // If `emit` fails, the show stays on its minute, since no flourish was judged from anywhere else.
  var motors = copy @motors, sent = @sent
  (leg, flourish, rest) = (@leg(), @coming_flourish(), @coming_rest())
  if rest > 0 {
    tape.send(:rest(rest), edit sent, emit)
    proof posed_on_circle(motors, @design.face.spell(leg.from), @design.hardware)
    proof all_follow_idle(motors, tape.since(@sent, sent), @design.hardware)
    proof all_follow_joined(@start, @sent, motors, sent, motors, @design.hardware)
  }

  for done, move in flourish.moves {
    invariant are_posed(motors, @design.shapes(flourish.pose_after(done), leg), @design.hardware)
    invariant all_follow(motors, @start, sent, @design.hardware)
    invariant tape.has_grown(
      @sent,
      sent,
      rest + flourish.moves[..done].sum(each => i128(each.ticks)),
    )

    invariant motors == outcome_of(@design, leg, flourish.moves[..done], @motors).motors
    invariant tape.has_gained(
      @sent,
      sent,
      outcome_of(@design, leg, flourish.moves[..done], @motors).pulses,
    )

    spec (motors_before, sent_before) = (motors, sent)
    proof rehearsal_covers(@design, leg, flourish.pose_after(done), move, motors)
    run_move(@design, leg, move, edit motors, edit sent, emit)
    proof all_follow_joined(@start, sent_before, motors_before, sent, motors, @design.hardware)
  }

  (@motors, @sent, @minute, @shown) = (motors, sent, leg.to, leg.to)
}

// Runs a minute and drops its pulses. Only a test calls this. It's here to claim that `run_minute`
// never panics, since a claim on that would also cover whatever each caller does in `emit`.
pub fn Show.skip_minute(edit self) {
  claim never panics
  claim terminates

  @run_minute(_ => {})
}

// Goes on a minute just as `run_minute` does, but counts the pulses without spreading them over its
// ticks, which is nearly all of the work.
pub fn Show.count_minute(edit self) -> Cost {
  spec due = (old @design).flourishes[(old @design).turn_during(old @minute)]

  claim @design == old @design and @is_on((old @minute).plus(1))
  claim @motors == (old self).outcome().motors and result.pulses == (old self).outcome().pulses
  claim result.flourish == due.name and result.rest + due.ticks() == 60 * @design.hardware.tick_rate

  (leg, flourish, rest) = (@leg(), @coming_flourish(), @coming_rest())
  var motors = copy @motors, pulses = List.filled(@motors.size, 0)
  for done, move in flourish.moves {
    invariant are_posed(motors, @design.shapes(flourish.pose_after(done), leg), @design.hardware)

    // `run_minute` has the same motors after each move, and has sent these pulses.
    invariant Outcome { motors, pulses }
      == outcome_of(@design, leg, flourish.moves[..done], @motors)

    proof rehearsal_covers(@design, leg, flourish.pose_after(done), move, motors)
    for i, count in turn_motors(@design, leg, move, edit motors) { pulses[i] += count }
  }

  cost = Cost { flourish: flourish.name, pulses, rest }

  // Nothing was sent, so the record of what has been starts again from here.
  (@start, @sent) = (proof_only(motors), proof_only(motors.map(_ => Track())))
  (@motors, @minute, @shown) = (motors, leg.to, leg.to)
  cost
}
