import ./systems

fn extremes(weight: F64, bounds: Bounds) -> (F64, F64) {
  (a, b) = (weight * F64(bounds.low), weight * F64(bounds.high))
  (min(a, b), max(a, b))
}

// This takes enough rounds for it to start afresh in some of them.
test "each answer comes with its evidence, as the bounds change" (seed: u32) {
  var rng = random.new(seed)
  column_count = rng.between(1, 6)
  rows = systems.some_rows(edit rng, column_count)
  var simplex = Simplex.new(column_count, rows)
  for _ in 0..1000 {
    bounds = systems.some_bounds(edit rng, column_count, rows.size)
    outcome = simplex.solve(bounds)
    expect outcome is not :gave_up
    for place, mix in simplex.inverse {
      expect (simplex.norms[place] / mix.sum(weight => weight * weight) - 1.0).abs() < 1e-3
    }

    if outcome is :out_of_bounds(weights) {
      var factors = List.filled(column_count, 0.0), shortfall = 0.0
      for row, terms in rows {
        shortfall += extremes(weights[row], bounds[column_count + row]).0
        for term in terms { factors[term.column] += weights[row] * F64(term.factor) }
      }

      for column, factor in factors { shortfall -= extremes(factor, bounds[column]).1 }
      expect shortfall > 1e-5
    } else {
      sums = rows.map(terms => terms.sum(term => F64(term.factor) * simplex.values[term.column]))
      for variable, value in simplex.values[..column_count] + sums {
        expect F64(bounds[variable].low) - 1e-5 < value < F64(bounds[variable].high) + 1e-5
        expect (value - simplex.values[variable]).abs() < 1e-5
      }
    }
  }
}

test "finds a point between whole numbers" {
  var simplex = Simplex.new(1, [[Term { column: 0, factor: 2 }]])
  expect simplex.solve([Bounds { low: 0, high: 1 }, Bounds { low: 1, high: 1 }]) is :in_bounds
  expect simplex.values == [0.5, 1.0]
}
