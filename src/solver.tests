import random
import ./systems

fn fits(rows: [List<Term>], bounds: [Bounds], columns: List<Int>) -> Bool {
  values = columns + rows.map(terms => terms.sum(term => term.factor * columns[term.column]))
  every variable, each in bounds { each.low <= values[variable] <= each.high }
}

// Tries 0, 1 and 2 in every column.
fn has_solution(column_count: Size, rows: [List<Term>], bounds: [Bounds]) -> Bool {
  for digits in 0..Int(3).pow(column_count) {
    columns = List.filled_by(column_count, column => digits / Int(3).pow(column) % 3)
    if fits(rows, bounds, columns) { return true }
  }

  false
}

test "finds a solution just when there is one, as the bounds change" (seed: u32) {
  var rng = random.new(seed)
  column_count = rng.between(1, 5)
  rows = systems.some_rows(edit rng, column_count)
  var solver = Solver.new(column_count, rows)
  for _ in 0..20 {
    bounds = systems.some_bounds(edit rng, column_count, rows.size)
    answer = solver.solve(bounds)
    expect answer is not :unknown
    expect (answer is :impossible) == not has_solution(column_count, rows, bounds)
    if answer is :solved(columns) { expect fits(rows, bounds, columns) }
  }
}

test "a row for the right sum shows at once that sixty twos can't make an odd number" {
  twos = List.filled_by(60, column => Term { column, factor: 2 })
  var solver = Solver.new(60, [twos, twos.map(term => Term { ..term, factor: 1 })])
  bounds = List.filled(60, Bounds { low: 0, high: 1 })
    + [Bounds { low: 61, high: 61 }, Bounds { low: 0, high: 60 }]

  expect solver.solve(bounds) is :impossible
}

test "empty bounds have no solution" {
  var solver = Solver.new(1, [])
  expect solver.solve([Bounds { low: 1, high: 0 }]) is :impossible
}
