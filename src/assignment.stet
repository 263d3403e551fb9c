// Keeps the cheapest way to give each row its own column, as rows and columns come and go.
//
// This is the shortest augmenting path method. Each column has a price, and a row only ever holds
// an edge whose cost minus price is its lowest. So once every row holds one, the total is the
// lowest too, and after a small change it takes just a path or two to get there again.

part proofs/assignment

import ./frontier { Approach, Frontier, has_passed }

pub data Edge { row: Size, column: Size, cost: Int }

pub type Assignment {
  pub readonly by_row: List<List<Edge>>,
  by_column: List<List<Edge>>,
  prices: List<Int>,
  pub readonly held: List<Edge?>,  // for each row
  holders: List<Size?>,            // for each column
  pub readonly is_row_open: List<Bool>,
  pub readonly is_column_open: List<Bool>,
}
  claim @by_row.size == @by_column.size == @prices.size == @held.size == @holders.size
  claim @is_row_open.size == @is_column_open.size == @held.size
  claim are_indexed(@by_row, @by_column)
  claim are_paired(@held, @holders)
  claim every edge in @held {
    if edge is some(own) {
      @is_row_open[own.row]
        and @is_column_open[own.column]
        and is_cheapest(own, @by_row[own.row], @prices, @is_column_open)
    }
  }

// What one row takes in some other arrangement, to compare this one with.
pub data Pick { column: Size, cost: Int }

// The picks give each row its own column. An open row takes an open column, by an edge that costs
// no more than the pick says, and the closed rows take the closed columns.
pub spec fn Assignment.admits(self, picks: [Pick]) -> Bool {
  picks.size == @held.size
    and picks.all_distinct(pick => pick.column)
    and every row, pick in picks {
      pick.column < picks.size
        and @is_row_open[row] == @is_column_open[pick.column]
        and if @is_row_open[row] {
          any edge in @by_row[row] { edge.column == pick.column and edge.cost <= pick.cost }
        }
    }
}

pub spec fn Assignment.cost_of(self, picks: [Pick]) -> Int {
  range_list(0, min(picks.size, @held.size))
    .sum(row => if @is_row_open[row] { picks[row].cost } else { 0 })
}

pub spec fn Assignment.is_solved(self) -> Bool {
  every row in 0..@held.size {
    if @is_row_open[row] { @held[row] is not none }
  }
}

pub spec fn Assignment.has_problem_of(self, other: Assignment) -> Bool {
  @by_row == other.by_row
    and @is_row_open == other.is_row_open
    and @is_column_open == other.is_column_open
}

// There are as many columns as rows.
pub fn Assignment.new(size: Size, edges: [Edge]) -> Assignment {
  claim result.held.size == size
  claim every at in 0..size { result.is_row_open[at] and result.is_column_open[at] }
  claim every edge in edges { edge.row < size and result.by_row[edge.row].has(edge) }

  var by_row = List.filled(size, List<Edge>()), by_column = List.filled(size, List<Edge>())
  for edge in edges {
    by_row[edge.row].push(edge)
    by_column[edge.column].push(edge)
  }

  Assignment {
    by_row,
    by_column,
    prices: List.filled(size, 0),
    held: List.filled(size, none),
    holders: List.filled(size, none),
    is_row_open: List.filled(size, true),
    is_column_open: List.filled(size, true),
  }
}

// Leaves a row and a column out of the problem.
pub fn Assignment.close(edit self, row: Size, column: Size) {
  require @is_row_open[row] and @is_column_open[column]
  claim @by_row == old @by_row
  claim @is_row_open == (old @is_row_open).with_item_at(row, false)
  claim @is_column_open == (old @is_column_open).with_item_at(column, false)

  @release(row)
  if @holders[column] is some(holder) { @release(holder) }
  @is_row_open[row] = false
  @is_column_open[column] = false
}

pub fn Assignment.reopen(edit self, row: Size, column: Size) {
  require not @is_row_open[row] and not @is_column_open[column]
  claim @by_row == old @by_row
  claim @is_row_open == (old @is_row_open).with_item_at(row, true)
  claim @is_column_open == (old @is_column_open).with_item_at(column, true)

  // No row may prefer this column to the one that it holds.
  var price = @prices[column]
  for done, edge in @by_column[column] {
    invariant every seen in @by_column[column][..done] {
      if @held[seen.row] is some(own) { own.cost - @prices[own.column] <= seen.cost - price }
    }

    held = @held[edge.row] else continue
    price = min(price, edge.cost - @net_cost(held))
  }

  @prices[column] = price
  @is_row_open[row] = true
  @is_column_open[column] = true
}

// Returns the lowest total cost for the open rows, or none if they can't all have a column.
pub fn Assignment.solve(edit self) -> Int? {
  claim @has_problem_of(old self)
  claim if result is some(total) {
    @is_solved() and total == @held.sum(edge => edge?.cost else 0)
  }

  claim if result is some(total) {
    every picks: List<Pick> {
      if @admits(picks) { total <= @cost_of(picks) }
    }
  }

  claim if result is none {
    every picks: List<Pick> { not @admits(picks) }
  }

  for row in 0..@held.size {
    invariant @has_problem_of(old self)

    if @is_row_open[row] and @held[row] is none and not @place(row) { return none }
  }

  prove every picks: List<Pick> {
    if @admits(picks) { @held.sum(edge => edge?.cost else 0) <= @cost_of(picks) }
  } by {
    held_is_lowest(self, picks)
  }

  @held.sum(edge => edge?.cost else 0)
}

fn Assignment.net_cost(self, edge: Edge) -> Int { edge.cost - @prices[edge.column] }

fn Assignment.release(edit self, row: Size) {
  if @held[row].take() is some(edge) { @holders[edge.column] = none }
}

// Finds a column for the row, by moving the rows along the cheapest chain that ends in a free one.
fn Assignment.place(edit self, first_row: Size) -> Bool {
  proved require @is_waiting(first_row)
  claim @has_problem_of(old self)
  claim every row in 0..@held.size {
    if (old @held)[row] is not none { @held[row] is not none }
  }

  claim if result {
    @held[first_row] is not none
  } else {
    every picks: List<Pick> { not @admits(picks) }
  }

  chain = @cheapest_chain(first_row) else return false
  @reprice(proof_only(first_row), chain)
  @move_along(proof_only(first_row), chain.reached.best, chain.free_column)
  true
}

data Chain { reached: Frontier, distance: Int, free_column: Size }

// This is Dijkstra's search, which goes from a row to a column, and on to that column's holder.
fn Assignment.cheapest_chain(self, first_row: Size) -> Chain? {
  proved require @is_waiting(first_row)
  claim if result is some(chain) { @is_cheapest_chain(first_row, chain) }
  claim if result is none {
    every picks: List<Pick> { not @admits(picks) }
  }

  var reached = Frontier.new(@holders.size), row = first_row, base = 0
  loop {
    // The passed columns have their final distances, and only this row's edges are yet to be
    // offered.
    invariant @is_searching(first_row, reached.best, row, base)

    for done, edge in @by_row[row] {
      invariant @is_searching(first_row, reached.best, row, base)

      // When this loop ends, every edge of the row has been offered too.
      invariant @are_offered(reached.best, @by_row[row][..done], base)

      if not @is_column_open[edge.column] { continue }
      reached.offer(base + @net_cost(edge), edge, @holders[edge.column] is not none)
    }

    spec before = reached.best
    (distance, column) = reached.pass_nearest() else {
      prove every picks: List<Pick> { not @admits(picks) } by {
        if @admits(picks) { too_few_columns(self, first_row, before, row, base, picks) }
      }

      return none
    }

    proof pass_keeps_searching(self, first_row, before, reached.best, row, base, column)
    row = @holders[column] else return Chain { reached, distance, free_column: column }
    base = distance - @net_cost(@held[row] else panic("a column's holder holds an edge"))
  }
}

// Makes the columns that the search passed dearer, until each edge of the chain is as cheap as any.
fn Assignment.reprice(edit self, first_row: ProofOnly<Size>, chain: Chain) {
  proved require @is_waiting(first_row) and @is_cheapest_chain(first_row, chain)
  claim @has_problem_of(old self) and @held == old @held and @holders == old @holders
  claim @can_move_along(first_row, chain.reached.best)

  for done, column in chain.reached.passed {
    invariant every at in 0..@prices.size {
      @prices[at]
        == (old @prices)[at]
          - if chain.reached.passed[..done].has(at) { markup(chain, at) } else { 0 }
    }

    approach = chain.reached.best[column] else panic("a passed column was reached")
    @prices[column] -= chain.distance - approach.distance
  }

  proof markups_keep_cheapest(old self, first_row, chain, @prices)
}

fn Assignment.move_along(
  edit self,
  first_row: ProofOnly<Size>,
  best: [Approach?],
  free_column: Size,
) {
  proved require @is_waiting(first_row) and @can_move_along(first_row, best)
  proved require has_passed(best, free_column) and @holders[free_column] is none
  claim @has_problem_of(old self) and @held[first_row] is not none
  claim every row in 0..@held.size {
    if (old @held)[row] is not none { @held[row] is not none }
  }

  var column = free_column
  loop {
    invariant has_passed(best, column) and @can_move_along(first_row, best)
    invariant @holders[column] is none
    invariant every row in 0..@held.size { (@held[row] is none) == ((old @held)[row] is none) }

    edge = best[column]?.edge else panic("each column on the path was reached")
    @holders[column] = edge.row
    given_up = replace(edit @held[edge.row], edge) else return
    column = given_up.column
    @holders[column] = none
  }
}
