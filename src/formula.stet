// An angle that varies across the wall, such as `bearing + 90 - 20 radius`.
import ./angle { Angle, Number }
import ./hardware { Grid }
import ./outline { Line }

// Where a dial is, seen from the middle of the wall. Distances are in dials, and y is upward.
type Variable = x | y | radius | bearing

data Term { factor: Number, variable: Variable? }

pub type Formula { terms: List<Term> }

pub fn Formula.read(line: Line, words: [Str]) -> Formula {
  var terms = List<Term>(), rest = words, is_subtracted = false
  loop {
    end = rest.find_where(word => word is "+" | "-") else rest.size
    term = read_term(line, rest[..end])
    terms.push(if is_subtracted { Term { ..term, factor: term.factor.negated() } } else { term })
    if end == rest.size { return Formula { terms } }
    is_subtracted = rest[end] == "-"
    rest = rest[end + 1..]
  }
}

fn read_term(line: Line, words: [Str]) -> Term {
  match words {
    [word] if Variable.from_name(word) is some(variable) => Term { factor: Number.one(), variable }
    [number] => Term { factor: Number.read(line, number), variable: none }
    [number, word] => {
      variable = Variable.from_name(word)
        else fail line.mistake("expected x, y, radius or bearing, not '{word}'")
      Term { factor: Number.read(line, number), variable }
    }
    else => fail line.mistake("expected an angle such as '90 + 15 x'")
  }
}

pub fn Formula.angle(self, grid: Grid, dial: Size) -> Angle {
  place = grid.place_of_dial(dial)
  x = F64(place.column) - F64(grid.columns + 1) / 2.0
  y = F64(grid.rows + 1) / 2.0 - F64(place.row)
  var sum = Angle.zero()
  for term in @terms {
    amount = match term.variable {
      none => 1.0
      some(:x) => x
      some(:y) => y
      some(:radius) => (x * x + y * y).sqrt()  // Unlike hypot, this is exact whenever it can be.
      some(:bearing) => bearing(x, y)
    }

    sum = sum.plus(Angle.of_product(term.factor, amount))
  }

  sum
}

// On an axis or a diagonal, a bearing is a whole number. No other is any fraction at all, so only
// those can put an angle exactly halfway between two steps.
fn bearing(x: F64, y: F64) -> F64 {
  degrees = x.atan2(y).to_degrees().floor_mod(360.0)
  if x == 0.0 or y == 0.0 or x.abs() == y.abs() { degrees.round() } else { degrees }
}
