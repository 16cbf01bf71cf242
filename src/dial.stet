// The geometry of one dial: which hand goes where, which way round, and how far.

must not panic

// The steps in one full turn of a hand. A step stream keeps this, and each position, in 16 bits.
pub type Circle = Int where 1 <= it <= 65_535

// Steps clockwise from twelve o'clock.
pub type Position = u16

// Steps that a hand moves, which are negative if it goes counterclockwise.
pub type Travel = Int where -(1 << 32) < it < 1 << 32

// How a hand goes to its destination. A direction holds a number of extra whole turns.
pub type Way = nearest | clockwise(u16) | counterclockwise(u16)

pub data Aim { position: Position, way: Way = :nearest }

pub type Hands = interchangeable | distinct

pub spec fn ends_at(start: Int, steps: Int, circle: Circle) -> Int {
  (start + steps).floor_mod(circle)
}

pub fn travel(start: Position, aim: Aim, circle: Circle) -> Travel {
  require start < circle, aim.position < circle

  claim ends_at(start, result, circle) == aim.position
  claim match aim.way {
    :nearest => -circle < 2 * result <= circle
    :clockwise(turns) => turns * circle <= result < (turns + 1) * circle
    :counterclockwise(turns) => turns * circle <= -result < (turns + 1) * circle
  }

  difference = Int(aim.position) - start
  ahead = if difference < 0 { difference + circle } else { difference }
  behind = if difference > 0 { difference - circle } else { difference }
  match aim.way {
    :nearest => if 2 * ahead <= circle { ahead } else { behind }
    :clockwise(turns) => ahead + turns * circle
    :counterclockwise(turns) => behind - turns * circle
  }
}

// How far each of a dial's two hands goes.
pub data Pairing { first: Travel, second: Travel }

pub fn Pairing.total(self) -> Int { @first.abs() + @second.abs() }

pub fn Pairing.longest(self) -> Int {
  claim result >= @first.abs() and result >= @second.abs()
  claim result == @first.abs() or result == @second.abs()

  max(@first.abs(), @second.abs())
}

// Sends one hand to each aim.
pub fn pair(starts: [Position; 2], aims: [Aim; 2], hands: Hands, circle: Circle) -> Pairing {
  require starts[0] < circle, starts[1] < circle
  require aims[0].position < circle, aims[1].position < circle

  spec first_end = ends_at(starts[0], result.first, circle)
  spec second_end = ends_at(starts[1], result.second, circle)

  // Both destinations get a hand, and only interchangeable hands ever trade places.
  claim (first_end == aims[0].position and second_end == aims[1].position)
    or (hands is :interchangeable
      and first_end == aims[1].position
      and second_end == aims[0].position)

  // Each hand goes the way that its aim says.
  claim any k in 0..2 {
    result.first == travel(starts[0], aims[k], circle)
      and result.second == travel(starts[1], aims[1 - k], circle)
  }

  // Distinct hands keep their own ways, even if both aims are at one position.
  claim if hands is :distinct {
    result.first == travel(starts[0], aims[0], circle)
      and result.second == travel(starts[1], aims[1], circle)
  }

  // Neither pairing would have needed less travel.
  claim if hands is :interchangeable {
    every k in 0..2 {
      result.first.abs() + result.second.abs()
        <= travel(starts[0], aims[k], circle).abs() + travel(starts[1], aims[1 - k], circle).abs()
    }
  }

  straight = Pairing {
    first: travel(starts[0], aims[0], circle),
    second: travel(starts[1], aims[1], circle),
  }

  if hands is :distinct { return straight }

  crossed = Pairing {
    first: travel(starts[0], aims[1], circle),
    second: travel(starts[1], aims[0], circle),
  }

  is_shorter = (crossed.total(), crossed.longest()) < (straight.total(), straight.longest())
  if is_shorter { crossed } else { straight }
}

// This is why a flourish can be judged beforehand, without knowing how the hands will have traded
// places by the time it runs.
pub proof fn longest_ignores_order(a: Position, b: Position, aims: [Aim; 2], circle: Circle) {
  require a < circle, b < circle, aims[0].position < circle, aims[1].position < circle

  claim pair([a, b], aims, :interchangeable, circle).longest()
    == pair([b, a], aims, :interchangeable, circle).longest()
}
