// An angle that varies across the wall, such as `bearing + 90 - 20 radius`.
import ./angle
import ./hardware { Grid }
import ./outline { Line }

// Where a dial is, seen from the middle of the wall. Distances are in dials, and y is upward.
type Variable = x | y | radius | bearing

data Term { factor: F64, variable: Variable? }

pub type Formula { terms: List<Term> }

pub fn Formula.read(line: Line, words: [Str]) -> Formula {
  var terms = List<Term>(), rest = words, sign = 1.0
  loop {
    end = rest.find_where(word => word is "+" | "-") else rest.size
    term = read_term(line, rest[..end])
    terms.push(Term { ..term, factor: sign * term.factor })
    if end == rest.size { return Formula { terms } }
    sign = if rest[end] == "-" { -1.0 } else { 1.0 }
    rest = rest[end + 1..]
  }
}

fn read_term(line: Line, words: [Str]) -> Term {
  match words {
    [word] if Variable.from_name(word) is some(variable) => Term { factor: 1.0, variable }
    [number] => Term { factor: angle.read_number(line, number), variable: none }
    [number, word] => {
      variable = Variable.from_name(word)
        else fail line.mistake("expected x, y, radius or bearing, not '{word}'")
      Term { factor: angle.read_number(line, number), variable }
    }
    else => fail line.mistake("expected an angle such as '90 + 15 x'")
  }
}

pub fn Formula.degrees(self, grid: Grid, dial: Size) -> F64 {
  x = F64(dial % grid.columns) - F64(grid.columns - 1) / 2.0
  y = F64(grid.rows - 1) / 2.0 - F64(dial / grid.columns)
  @terms.sum(
    term => term.factor * match term.variable {
      none => 1.0
      some(:x) => x
      some(:y) => y
      some(:radius) => x.hypot(y)
      some(:bearing) => x.atan2(y).to_degrees().floor_mod(360.0)
    }
  )
}
