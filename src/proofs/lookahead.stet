// Why the lookahead never abandons a branch that has a completion.
part of lookahead

spec fn has_edge(edges: [Edge], column: Int, cost: Int) -> Bool {
  any edge in edges { edge.column == column and edge.cost == cost }
}

spec fn by_laps(throws: [Throw]) -> [Pick] {
  throws.map(throw => Pick { column: throw.landing, cost: throw.laps })
}

spec fn by_negated_laps(throws: [Throw]) -> [Pick] {
  throws.map(throw => Pick { column: throw.landing, cost: -throw.laps })
}

// Any way to finish the pattern is a rival to both assignments.
proof fn throws_are_picks(state: Lookahead, routes: [List<Route>], throws: List<Throw>) {
  require state.is_for(routes), state.admits(routes, throws)
  claim state.fewest.admits(by_laps(throws)) and state.most.admits(by_negated_laps(throws))
  claim state.fewest.cost_of(by_laps(throws)) == state.open_laps(throws)
  claim state.most.cost_of(by_negated_laps(throws)) == -state.open_laps(throws)
}

spec fn has_swap(swaps: [Swap], landing: Int, extra_laps: Int) -> Bool {
  any swap in swaps { swap.landing == landing and swap.extra_laps == extra_laps }
}

spec fn Lookahead.lists_route(self, swaps: [Swap], held: Edge, route: Route) -> Bool {
  if @open_landings().get(route.landing) == true {
    has_swap(swaps, route.landing, route.fewest_laps - held.cost)
      and if route.most_laps > route.fewest_laps {
        has_swap(swaps, route.landing, route.fewest_laps - held.cost + 1)
      }
  } else {
    true
  }
}

// The swaps have the routes of the slots up to `end`.
spec fn Lookahead.lists_swaps(self, routes: [List<Route>], swaps: [List<Swap>], end: Int) -> Bool {
  swaps.size == routes.size == @fewest.held.size and end <= routes.size and every slot in 0..end {
    if @fewest.held[slot] is some(held) {
      every route in routes[slot] { @lists_route(swaps[held.column], held, route) }
    }
  }
}

spec fn Stride.explains_swap(self, from: Int, to: Int, extra_laps: Int) -> Bool {
  descent = (@components.get(from) else 0) - (@components.get(to) else 0)
  surplus = (@levels.get(from) else 0) + extra_laps - (@levels.get(to) else 0)
  descent > 0 or (descent == 0 and surplus.floor_mod(@laps) == 0)
}

spec fn Stride.explains(self, swaps: [List<Swap>]) -> Bool {
  every from, freeing in swaps {
    every swap in freeing { @explains_swap(from, swap.landing, swap.extra_laps) }
  }
}

proof fn totals_keep_stride(
  state: Lookahead,
  routes: [List<Route>],
  swaps: [List<Swap>],
  stride: Stride,
  throws: List<Throw>,
) {
  require state.is_for(routes), state.admits(routes, throws), state.fewest.is_solved()
  require state.lists_swaps(routes, swaps, routes.size), stride.explains(swaps)
  claim (state.open_laps(throws) - state.fewest.held.sum(edge => edge?.cost else 0)).floor_mod(
    stride.laps
  ) == 0

  picks = by_laps(throws)
  throws_are_picks(state, routes, throws)

  // Both arrangements use every open landing once, so their components and levels add up the same.
  assignment.gains_cancel(state.fewest, picks, stride.components)
  assignment.gains_cancel(state.fewest, picks, stride.levels)
  assignment.extra_costs_add_up(state.fewest, picks, picks.size)
  prove every row in 0..picks.size { keeps_stride(state.fewest, picks, stride, row) } by {
    throw_keeps_stride(state, routes, swaps, stride, throws, row)
  }

  rows_keep_stride(state.fewest, picks, stride, picks.size)
}

spec fn keeps_stride(state: Assignment, picks: [Pick], stride: Stride, row: Int) -> Bool {
  climb = state.gain(picks, stride.components, row)
  surplus = state.extra_cost(picks, row) - state.gain(picks, stride.levels, row)
  climb < 0 or (climb == 0 and surplus.floor_mod(stride.laps) == 0)
}

// A route with a choice of laps has two swaps that are one lap apart, which no stride fits unless
// they leave their component.
proof fn throw_keeps_stride(
  state: Lookahead,
  routes: [List<Route>],
  swaps: [List<Swap>],
  stride: Stride,
  throws: [Throw],
  slot: Int,
) {
  require state.admits(routes, throws), 0 <= slot < throws.size
  require state.lists_swaps(routes, swaps, routes.size), stride.explains(swaps)
  claim keeps_stride(state.fewest, by_laps(throws), stride, slot)

  held = state.fewest.held[slot] else return
  route = routes[slot].first_where(route => route.covers(throws[slot])) else return
  extra_laps = route.fewest_laps - held.cost
  prove stride.explains_swap(held.column, route.landing, extra_laps)
}

proof fn multiples_add(a: Int, b: Int, stride: Int) {
  require stride > 1
  claim if a.floor_mod(stride) == 0 and b.floor_mod(stride) == 0 { (a + b).floor_mod(stride) == 0 }
}

proof fn rows_keep_stride(state: Assignment, picks: [Pick], stride: Stride, end: Int) {
  require 0 <= end, every row in 0..end { keeps_stride(state, picks, stride, row) }

  spec climb = range_list(0, end).sum(row => state.gain(picks, stride.components, row))
  spec surplus = range_list(0, end).sum(row => state.extra_cost(picks, row))
    - range_list(0, end).sum(row => state.gain(picks, stride.levels, row))

  claim climb < 0 or (climb == 0 and surplus.floor_mod(stride.laps) == 0)

  if end > 0 {
    rows_keep_stride(state, picks, stride, end - 1)
    last = state.extra_cost(picks, end - 1) - state.gain(picks, stride.levels, end - 1)
    multiples_add(surplus - last, last, stride.laps)
  }
}
