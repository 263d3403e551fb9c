import random

// Tries every way to give these rows these columns.
fn lowest_total(edges: [Edge], rows: [Size], columns: [Size]) -> Int? {
  row = rows.first() else return 0
  var totals = List<Int>()
  for edge in edges {
    if edge.row != row or not columns.has(edge.column) { continue }
    others = columns.filter(column => column != edge.column)
    if lowest_total(edges, rows[1..], others) is some(rest) { totals.push(edge.cost + rest) }
  }

  totals.min()
}

test "finds the lowest total while rows and columns are closed and reopened" (seed: u32) {
  var rng = random.new(seed), edges = List<Edge>()
  size = rng.between(1, 6)
  for row in 0..size {
    for column in 0..size {
      if rng.chance(0.6) { edges.push(Edge { row, column, cost: rng.between(-5, 5) }) }
    }
  }

  var assignment = Assignment.new(size, edges), closed = List<(Size, Size)>()
  var rows = List.filled_by(size, row => Size(row)), columns = copy rows
  for _ in 0..30 {
    if rng.chance(0.8) {
      expect assignment.solve() == lowest_total(edges, rows, columns)
    }

    if rng.below(size) < rows.size {
      (row, column) = (rows.remove(rng.below(rows.size)), columns.remove(rng.below(columns.size)))
      assignment.close(row, column)
      closed.push((row, column))
    } else {
      (row, column) = closed.remove(rng.below(closed.size))
      assignment.reopen(row, column)
      rows.push(row)
      columns.push(column)
    }
  }
}
