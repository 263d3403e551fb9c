// Small systems of rows and bounds, for the simplex method and the solver.
import random
import ./linear { Bounds, Term }

// Returns up to six rows with small factors of either sign.
pub fn some_rows(edit rng: random.Rng, column_count: Size) -> List<List<Term>> {
  var rows = List.filled(rng.below(7), List<Term>())
  for edit terms in rows {
    for column in 0..column_count {
      if rng.chance(0.6) { terms.push(Term { column, factor: rng.between(-2, 3) }) }
    }
  }

  rows
}

// Returns bounds from 0 to 2 for each column, and narrow ones for each row.
pub fn some_bounds(edit rng: random.Rng, column_count: Size, row_count: Size) -> List<Bounds> {
  var bounds = List<Bounds>()
  for _ in 0..column_count {
    bounds.push(Bounds { low: rng.below(4) / 3, high: rng.between(1, 2) })
  }

  for _ in 0..row_count {
    low = rng.between(-1, 2)
    bounds.push(Bounds { low, high: low + rng.below(4) })
  }

  bounds
}
