// Why the shortest augmenting path method finds the lowest total, if there's any arrangement at
// all.
part of assignment

spec fn are_indexed(by_row: [List<Edge>], by_column: [List<Edge>]) -> Bool {
  (every row, edges in by_row {
    every edge in edges {
      edge.row == row and edge.column < by_column.size and by_column[edge.column].has(edge)
    }
  })
    and every edges in by_column {
      every edge in edges { edge.row < by_row.size }
    }
}

spec fn are_paired(held: [Edge?], holders: [Size?]) -> Bool {
  (every row, edge in held {
    if edge is some(own) {
      own.row == row and own.column < holders.size and holders[own.column] == row
    }
  })
    and every column, holder in holders {
      if holder is some(row) {
        row < held.size and held[row] is some(own) and own.column == column
      }
    }
}

spec fn net(edge: Edge, prices: [Int]) -> Int { edge.cost - (prices.get(edge.column) else 0) }

spec fn is_cheapest(own: Edge, edges: [Edge], prices: [Int], is_open: [Bool]) -> Bool {
  every edge in edges {
    if edge.column < is_open.size and is_open[edge.column] { net(own, prices) <= net(edge, prices) }
  }
}

spec fn Assignment.is_waiting(self, row: Int) -> Bool {
  0 <= row < @held.size and @is_row_open[row] and @held[row] is none
}

spec fn distance_to(best: [Approach?], column: Int) -> Int {
  if 0 <= column < best.size and best[column] is some(known) { known.distance } else { 0 }
}

// The search has got to the row: it began there, or it has passed the row's column.
spec fn Assignment.has_got_to(self, first_row: Int, best: [Approach?], row: Int) -> Bool {
  0 <= row < @held.size
    and (row == first_row or (@held[row] is some(own) and has_passed(best, own.column)))
}

// The distance at which such a row is free to take another edge.
spec fn Assignment.base_of(self, best: [Approach?], row: Int) -> Int {
  if 0 <= row < @held.size and @held[row] is some(own) {
    distance_to(best, own.column) - net(own, @prices)
  } else {
    0
  }
}

spec fn Assignment.are_offered(self, best: [Approach?], edges: [Edge], base: Int) -> Bool {
  every edge in edges {
    if edge.column < @held.size and @is_column_open[edge.column] {
      edge.column < best.size
        and best[edge.column] is some(known)
        and known.distance <= base + net(edge, @prices)
    }
  }
}

// Each approach is by an edge from a row that the search has got to.
spec fn Assignment.are_approaches(self, first_row: Int, best: [Approach?]) -> Bool {
  best.size == @held.size and every column in 0..best.size {
    if best[column] is some(known) {
      known.edge.column == column
        and @is_column_open[column]
        and @has_got_to(first_row, best, known.edge.row)
        and known.distance == @base_of(best, known.edge.row) + net(known.edge, @prices)
    }
  }
}

// The search has offered the edges of each row that it has got to, except perhaps this one.
spec fn Assignment.has_explored(self, first_row: Int, best: [Approach?], except: Int) -> Bool {
  every row in 0..@held.size {
    if row != except and @has_got_to(first_row, best, row) {
      @are_offered(best, @by_row[row], @base_of(best, row))
    }
  }
}

// No passed column is farther than this, and no other that was reached is nearer.
spec fn splits_at(best: [Approach?], distance: Int) -> Bool {
  every column in 0..best.size {
    if best[column] is some(known) {
      if known.is_passed { known.distance <= distance } else { known.distance >= distance }
    }
  }
}

// What holds while the search offers a row's edges.
spec fn Assignment.is_searching(
  self,
  first_row: Int,
  best: [Approach?],
  row: Int,
  base: Int,
) -> Bool {
  opaque
  @are_approaches(first_row, best)
    and @has_got_to(first_row, best, row)
    and base == @base_of(best, row)
    and @has_explored(first_row, best, row)
    and (every column in 0..best.size {
      if has_passed(best, column) { @holders[column] is not none }
    })
    and if @held[row] is some(own) {
      splits_at(best, distance_to(best, own.column))
    } else {
      every column in 0..best.size { not has_passed(best, column) }
    }
}

spec fn Assignment.ends_at(self, first_row: Int, best: [Approach?], column: Int) -> Bool {
  @are_approaches(first_row, best)
    and @has_explored(first_row, best, -1)
    and has_passed(best, column)
    and splits_at(best, distance_to(best, column))
    and @holders[column] is none
}

spec fn Assignment.is_cheapest_chain(self, first_row: Int, chain: Chain) -> Bool {
  @ends_at(first_row, chain.reached.best, chain.free_column)
    and chain.distance == distance_to(chain.reached.best, chain.free_column)
}

proof fn pass_keeps_searching(
  state: Assignment,
  first_row: Int,
  before: [Approach?],
  after: [Approach?],
  row: Int,
  base: Int,
  column: Int,
) {
  require state.is_waiting(first_row), state.is_searching(first_row, before, row, base)
  require 0 <= row < state.held.size, state.are_offered(before, state.by_row[row], base)
  require 0 <= column < state.held.size, before.size == state.held.size
  require before[column] is some(nearest)
    and not nearest.is_passed
    and after == before.with_item_at(column, Approach { ..nearest, is_passed: true })

  require every other in before {
    if other is some(known) and not known.is_passed {
      distance_to(before, column) <= known.distance
    }
  }

  claim if state.holders[column] is some(holder) {
    state.is_searching(first_row, after, holder, state.base_of(after, holder))
  } else {
    state.ends_at(first_row, after, column)
  }

  prove every other in 0..after.size { state.base_of(after, other) == state.base_of(before, other) }
}

// Hall's condition fails: the holders of the passed columns can only use those, and so can the
// first row, which makes one too many.
proof fn too_few_columns(
  state: Assignment,
  first_row: Int,
  best: [Approach?],
  row: Int,
  base: Int,
  picks: [Pick],
) {
  require state.is_waiting(first_row), state.is_searching(first_row, best, row, base)
  require 0 <= row < state.held.size, state.are_offered(best, state.by_row[row], base)
  require every other in best {
    if other is some(known) { known.is_passed }
  }

  claim not state.admits(picks)

  if not state.admits(picks) { return }
  prove every other in 0..picks.size {
    if state.has_got_to(first_row, best, other) { has_passed(best, picks[other].column) }
  }

  columns = range_list(0, best.size).filter(column => has_passed(best, column))
  prove columns.all_distinct(column => column)
  prove every column in 0..best.size { columns.has(column) == has_passed(best, column) }
  pigeonhole(columns, column => state.pick_of_holder(picks, column), columns)
  prove columns.has(picks[first_row].column)
}

spec fn Assignment.pick_of_holder(self, picks: [Pick], column: Int) -> Int {
  if 0 <= column < @holders.size and @holders[column] is some(row) and row < picks.size {
    picks[row].column
  } else {
    -1
  }
}

spec fn markup(chain: Chain, column: Int) -> Int {
  if has_passed(chain.reached.best, column) {
    chain.distance - distance_to(chain.reached.best, column)
  } else {
    0
  }
}

// Each passed column's edge is as cheap as any for its row, which the search has got to.
spec fn Assignment.can_move_along(self, first_row: Int, best: [Approach?]) -> Bool {
  best.size == @held.size and every column in 0..best.size {
    if best[column] is some(known) and known.is_passed {
      known.edge.column == column
        and @is_column_open[column]
        and @has_got_to(first_row, best, known.edge.row)
        and is_cheapest(known.edge, @by_row[known.edge.row], @prices, @is_column_open)
    }
  }
}

proof fn markups_keep_cheapest(state: Assignment, first_row: Int, chain: Chain, prices: [Int]) {
  require state.is_waiting(first_row), state.is_cheapest_chain(first_row, chain)
  require prices.size == state.prices.size
  require every column in 0..prices.size {
    prices[column] == state.prices[column] - markup(chain, column)
  }

  claim every edge in state.held {
    if edge is some(own) {
      is_cheapest(own, state.by_row[own.row], prices, state.is_column_open)
    }
  }

  claim every approach in chain.reached.best {
    if approach is some(known) and known.is_passed {
      is_cheapest(known.edge, state.by_row[known.edge.row], prices, state.is_column_open)
    }
  }

  // A row that the search got to has no edge below this cost. The edge that it holds has just this
  // cost, and so does any of its edges that's the approach to a passed column.
  prove every row in 0..state.held.size {
    if state.has_got_to(first_row, chain.reached.best, row) {
      every edge in state.by_row[row] {
        if state.is_column_open[edge.column] {
          net(edge, prices) >= chain.distance - state.base_of(chain.reached.best, row)
        }
      }
    }
  }
}

// What a row gains by the picks, if each column has a weight.
pub spec fn Assignment.gain(self, picks: [Pick], weights: [Int], row: Int) -> Int {
  if 0 <= row < min(picks.size, @held.size) and @held[row] is some(own) {
    (weights.get(picks[row].column) else 0) - (weights.get(own.column) else 0)
  } else {
    0
  }
}

// How much more a row's pick costs than the edge that it holds.
pub spec fn Assignment.extra_cost(self, picks: [Pick], row: Int) -> Int {
  if 0 <= row < min(picks.size, @held.size) and @held[row] is some(own) {
    picks[row].cost - own.cost
  } else {
    0
  }
}

// Both arrangements use every open column once, so what one row gains, others lose.
pub proof fn gains_cancel(state: Assignment, picks: [Pick], weights: [Int]) {
  require state.is_solved(), state.admits(picks)
  claim range_list(0, picks.size).sum(row => state.gain(picks, weights, row)) == 0

  rows = range_list(0, picks.size)
  picked = rows.map(row => Int(picks[row].column))
  kept = rows.map(row => Int(state.held[row]?.column else picks[row].column))
  weighs_the_same(picked, weights)
  weighs_the_same(kept, weights)
  gains_add_up(state, picks, weights, picked, kept, picks.size)
}

proof fn gains_add_up(
  state: Assignment,
  picks: [Pick],
  weights: [Int],
  picked: [Int],
  kept: [Int],
  end: Int,
) {
  require 0 <= end <= picked.size, picked.size == kept.size
  require every row in 0..picked.size {
    state.gain(picks, weights, row)
      == (weights.get(picked[row]) else 0) - (weights.get(kept[row]) else 0)
  }

  claim range_list(0, end).sum(row => state.gain(picks, weights, row))
    == picked[..end].sum(column => weights.get(column) else 0)
      - kept[..end].sum(column => weights.get(column) else 0)

  if end > 0 { gains_add_up(state, picks, weights, picked, kept, end - 1) }
}

pub proof fn weighs_the_same(columns: [Int], weights: [Int]) {
  require columns.all_distinct(column => column),
    every column in columns { 0 <= column < columns.size }
  claim columns.sum(column => weights.get(column) else 0)
    == range_list(0, columns.size).sum(column => weights.get(column) else 0)

  if columns.size == 0 { return }
  pigeonhole_in_range(columns, column => column, 0, columns.size)
  if columns.find_where(column => column == columns.size - 1) is some(at) {
    weighs_the_same(columns.without(at), weights)
  }
}

pub proof fn extra_costs_add_up(state: Assignment, picks: [Pick], end: Int) {
  require state.is_solved(), picks.size == state.held.size, 0 <= end <= picks.size
  claim range_list(0, end).sum(row => state.extra_cost(picks, row))
    == range_list(0, end).sum(row => if state.is_row_open[row] { picks[row].cost } else { 0 })
      - state.held[..end].sum(edge => edge?.cost else 0)

  if end > 0 { extra_costs_add_up(state, picks, end - 1) }
}

// No row's pick is cheaper once the prices are counted, and the prices cancel.
proof fn held_is_lowest(state: Assignment, picks: [Pick]) {
  require state.is_solved(), state.admits(picks)
  claim state.held.sum(edge => edge?.cost else 0) <= state.cost_of(picks)

  gains_cancel(state, picks, state.prices)
  extra_costs_add_up(state, picks, picks.size)
  sum_le(
    range_list(0, picks.size),
    row => state.gain(picks, state.prices, row),
    row => state.extra_cost(picks, row),
  )
}
