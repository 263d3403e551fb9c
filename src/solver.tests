import random
import ./systems

fn fits(rows: [List<Term>], bounds: [Bounds], columns: List<Int>) -> Bool {
  values = columns + rows.map(terms => terms.sum(term => term.factor * columns[term.column]))
  every variable, each in bounds { each.low <= values[variable] <= each.high }
}

// Tries 0, 1 and 2 in every column.
fn has_solution(column_count: Size, rows: [List<Term>], bounds: [Bounds]) -> Bool {
  for digits in 0..Int(3).pow(column_count) {
    columns = List.filled_by(column_count, column => digits / Int(3).pow(column) % 3)
    if fits(rows, bounds, columns) { return true }
  }

  false
}

// Any priorities and any gates have to give the same answers.
fn some_solver(edit rng: random.Rng, rows: [List<Term>], widest: [Bounds]) -> Solver {
  priorities = rows.map(_ => Priority.all[rng.below(Priority.all.size)])
  gate_rows = List.filled_by(rows.size, row => Size(row)).filter(_ => rng.chance(0.25))
  Solver.new(rows, widest, priorities, gate_rows)
}

test "finds a solution just when there is one, as the bounds change" (seed: u32) {
  var rng = random.new(seed)
  column_count = rng.between(1, 5)
  rows = systems.some_rows(edit rng, column_count)
  widest = List.filled(column_count, Bounds { low: 0, high: 2 })
    + List.filled(rows.size, Bounds { low: -1, high: 5 })
  var solver = some_solver(edit rng, rows, widest)
  for _ in 0..20 {
    bounds = systems.some_bounds(edit rng, column_count, rows.size)
    answer = solver.solve(bounds)
    expect answer is not :unknown
    expect (answer is :impossible) == not has_solution(column_count, rows, bounds)
    if answer is :solved(columns) { expect fits(rows, bounds, columns) }
  }
}

// Exact sums of uneven numbers leave many dead ends, which the small systems seldom have.
test "what it learns under some bounds never costs it a solution under others" (seed: u32) {
  var rng = random.new(seed)
  rows =
    List.filled_by(2, _ => List.filled_by(6, column => Term { column, factor: rng.between(2, 9) }))
  columns = List.filled(6, Bounds { low: 0, high: 2 })
  var solver = some_solver(edit rng, rows, columns + List.filled(2, Bounds { low: 20, high: 40 }))
  for _ in 0..20 {
    sums = List.filled_by(2, _ => rng.between(20, 40))
    var bounds = columns + sums.map(sum => Bounds { low: sum, high: sum })
    bounds[rng.below(6)].high = rng.below(3)
    answer = solver.solve(bounds)
    expect answer is not :unknown
    expect (answer is :impossible) == not has_solution(6, rows, bounds)
  }

  for lesson in solver.lessons.first_items(20) {
    var bounds = copy solver.widest
    for condition in lesson {
      bounds[condition.variable] = condition.narrow(bounds[condition.variable])
    }

    expect not has_solution(6, rows, bounds)
  }
}

test "doesn't go into the same dead ends when it's asked again" {
  // Eight twos can't make an odd number, but there's no row that shows it.
  bounds = List.filled(8, Bounds { low: 0, high: 1 }) + [Bounds { low: 7, high: 7 }]
  var solver = Solver.new([List.filled_by(8, column => Term { column, factor: 2 })], bounds, [:low])
  expect solver.solve(bounds, 1) is :unknown
  expect solver.solve(bounds) is :impossible
  expect solver.solve(bounds, 1) is :impossible and solver.dead_ends == 0
}

test "a row for the right sum shows at once that sixty twos can't make an odd number" {
  twos = List.filled_by(60, column => Term { column, factor: 2 })
  bounds = List.filled(60, Bounds { low: 0, high: 1 })
    + [Bounds { low: 61, high: 61 }, Bounds { low: 0, high: 60 }]

  var solver =
    Solver.new([twos, twos.map(term => Term { ..term, factor: 1 })], bounds, [:low, :low])
  expect solver.solve(bounds) is :impossible
}

test "empty bounds have no solution" {
  var solver = Solver.new([], [Bounds { low: 0, high: 1 }], [])
  expect solver.solve([Bounds { low: 1, high: 0 }]) is :impossible
}
