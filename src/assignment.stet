// Keeps the cheapest way to give each row its own column, as rows and columns come and go.
//
// This is the shortest augmenting path method. Each column has a price, and a row only ever holds
// an edge whose cost minus price is its lowest. So once every row holds one, the total is the
// lowest too, and after a small change it takes just a path or two to get there again.

pub data Edge { row: Size, column: Size, cost: Int }

pub type Assignment {
  by_row: List<List<Edge>>,
  by_column: List<List<Edge>>,
  prices: List<Int>,
  pub readonly held: List<Edge?>,  // for each row
  holders: List<Size?>,            // for each column
  is_row_open: List<Bool>,
  pub readonly is_column_open: List<Bool>,
}

// There are as many columns as rows.
pub fn Assignment.new(size: Size, edges: [Edge]) -> Assignment {
  var by_row = List.filled(size, List<Edge>()), by_column = List.filled(size, List<Edge>())
  for edge in edges {
    by_row[edge.row].push(edge)
    by_column[edge.column].push(edge)
  }

  Assignment {
    by_row,
    by_column,
    prices: List.filled(size, 0),
    held: List.filled(size, none),
    holders: List.filled(size, none),
    is_row_open: List.filled(size, true),
    is_column_open: List.filled(size, true),
  }
}

// Leaves a row and a column out of the problem.
pub fn Assignment.close(edit self, row: Size, column: Size) {
  require @is_row_open[row] and @is_column_open[column]

  @release(row)
  if @holders[column] is some(holder) { @release(holder) }
  @is_row_open[row] = false
  @is_column_open[column] = false
}

pub fn Assignment.reopen(edit self, row: Size, column: Size) {
  require not @is_row_open[row] and not @is_column_open[column]

  @is_row_open[row] = true
  @is_column_open[column] = true

  // No row may prefer this column to the one that it holds.
  for edge in @by_column[column] {
    held = @held[edge.row] else continue
    @prices[column] = min(@prices[column], edge.cost - @net_cost(held))
  }
}

// Returns the lowest total cost for the open rows, or none if they can't all have a column.
pub fn Assignment.solve(edit self) -> Int? {
  for row in 0..@held.size {
    if @is_row_open[row] and @held[row] is none and not @place(row) { return none }
  }

  @held.sum(edge => edge?.cost else 0)
}

fn Assignment.net_cost(self, edge: Edge) -> Int { edge.cost - @prices[edge.column] }

fn Assignment.release(edit self, row: Size) {
  if @held[row].take() is some(edge) { @holders[edge.column] = none }
}

// The cheapest known way to reach a column, and the edge that it ends with.
data Approach { distance: Int, edge: Edge }

// Finds a column for the row, by Dijkstra's search for the cheapest chain of rows to move along.
fn Assignment.place(edit self, first_row: Size) -> Bool {
  var best: List<Approach?> = List.filled(@holders.size, none)
  var queue = Heap<(Int, Bool, Size)>(), passed = List<(Size, Int)>()
  var row = first_row, base = 0
  loop {
    for edge in @by_row[row] {
      distance = base + @net_cost(edge)
      if not @is_column_open[edge.column] { continue }
      if best[edge.column] is some(known) and known.distance <= distance { continue }
      best[edge.column] = Approach { distance, edge }

      // A free column wins a tie, since it ends the search.
      queue.push((distance, @holders[edge.column] is not none, edge.column), (a, b) => a < b)
    }

    (distance, column) = pop_nearest(edit queue, best) else return false
    holder = @holders[column] else {
      for (dearer, reached_at) in passed { @prices[dearer] -= distance - reached_at }
      @move_along(best, column)
      return true
    }

    passed.push((column, distance))
    row = holder
    base = distance - @net_cost(@held[holder] else panic("a column's holder holds an edge"))
  }
}

// Skips the entries for columns that have since been reached more cheaply.
fn pop_nearest(edit queue: Heap<(Int, Bool, Size)>, best: [Approach?]) -> (Int, Size)? {
  loop {
    (distance, _, column) = try queue.pop((a, b) => a < b)
    if best[column]?.distance == distance { return (distance, column) }
  }
}

fn Assignment.move_along(edit self, best: [Approach?], free_column: Size) {
  var column = free_column
  loop {
    edge = best[column]?.edge else panic("each column on the path was reached")
    @holders[column] = edge.row
    given_up = replace(edit @held[edge.row], edge) else return
    column = given_up.column
  }
}
