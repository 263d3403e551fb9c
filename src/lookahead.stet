// Spots dead ends early, so that the search doesn't have to try every way through them.
part proofs/lookahead

import graph { Graph }
import ./act { Throw }
import ./assignment { Assignment, Edge, Pick }
import ./routes { Route }

// Each slot that has yet to throw is a row, and each that has yet to be landed on is a column.
pub type Lookahead { fewest: Assignment, most: Assignment }
  claim @fewest.is_row_open == @most.is_row_open and @fewest.is_column_open == @most.is_column_open

pub spec fn Lookahead.open_slots(self) -> [Bool] { @fewest.is_row_open }
pub spec fn Lookahead.open_landings(self) -> [Bool] { @fewest.is_column_open }

pub spec fn Lookahead.is_for(self, routes: [List<Route>]) -> Bool {
  routes.size == @fewest.held.size and every slot, slot_routes in routes {
    every route in slot_routes {
      has_edge(@fewest.by_row[slot], route.landing, route.fewest_laps)
        and has_edge(@most.by_row[slot], route.landing, -route.most_laps)
    }
  }
}

// The throws land apart, and each open slot throws by one of its routes to an open landing.
pub spec fn Lookahead.admits(self, routes: [List<Route>], throws: [Throw]) -> Bool {
  throws.size == routes.size == @open_slots().size
    and throws.all_distinct(throw => throw.landing)
    and every slot, throw in throws {
      throw.landing < throws.size
        and @open_slots()[slot] == @open_landings()[throw.landing]
        and if @open_slots()[slot] {
          any route in routes[slot] { route.covers(throw) }
        }
    }
}

pub spec fn Lookahead.open_laps(self, throws: [Throw]) -> Int {
  range_list(0, min(throws.size, @open_slots().size))
    .sum(slot => if @open_slots()[slot] { throws[slot].laps } else { 0 })
}

pub fn Lookahead.new(routes: [List<Route>]) -> Lookahead {
  claim result.is_for(routes)
  claim every slot in 0..routes.size { result.open_slots()[slot] and result.open_landings()[slot] }

  Lookahead {
    fewest: priced(routes, route => route.fewest_laps),
    most: priced(routes, route => -route.most_laps),
  }
}

fn priced(routes: [List<Route>], cost: fn(Route) -> Int) -> Assignment {
  claim result.held.size == routes.size
  claim every at in 0..routes.size { result.is_row_open[at] and result.is_column_open[at] }
  claim every slot, slot_routes in routes {
    every route in slot_routes { has_edge(result.by_row[slot], route.landing, cost(route)) }
  }

  var edges = List<Edge>()
  for row, slot_routes in routes {
    invariant every slot in 0..row {
      every route in routes[slot] {
        edges.has(Edge { row: slot, column: route.landing, cost: cost(route) })
      }
    }

    for route in slot_routes {
      edges.push(Edge { row, column: route.landing, cost: cost(route) })
    }
  }

  Assignment.new(routes.size, edges)
}

pub fn Lookahead.choose(edit self, slot: Size, landing: Size) {
  @fewest.close(slot, landing)
  @most.close(slot, landing)
}

pub fn Lookahead.take_back(edit self, slot: Size, landing: Size) {
  @fewest.reopen(slot, landing)
  @most.reopen(slot, landing)
}

pub spec fn Lookahead.has_problem_of(self, other: Lookahead) -> Bool {
  @fewest.has_problem_of(other.fewest) and @most.has_problem_of(other.most)
}

// Returns the fewest and the most laps that the open slots can take, or none if they can't each
// have a landing of their own.
pub fn Lookahead.lap_range(edit self) -> (Int, Int)? { (try @fewest.solve(), -(try @most.solve())) }

// Returns false only if the open slots can't take exactly this many laps.
pub fn Lookahead.may_take(edit self, routes: [List<Route>], laps: Int) -> Bool {
  proved require @is_for(routes)
  claim @has_problem_of(old self)
  claim every throws: List<Throw> {
    if @admits(routes, throws) and @open_laps(throws) == laps { result }
  }

  range = @lap_range()
  prove every throws: List<Throw> {
    if @admits(routes, throws) {
      range is some((low, high)) and low <= @open_laps(throws) <= high
    }
  } by {
    throws_are_picks(self, routes, throws)
  }

  (fewest, most) = range else return false
  if laps <= fewest or laps >= most { return laps == fewest or laps == most }

  // Totals can be too far apart to hit this one. With only selfs of 3 and passes of 4, two jugglers
  // trade passes in pairs, so at an odd period they can keep up 6 or 8 clubs but never 7.
  swaps = @swaps(routes)
  stride = longest_stride(swaps) else return true

  // The proof doesn't follow how the stride is found, so it's checked before a branch is dropped.
  if (laps - fewest) % stride.laps == 0 or not stride.fits(swaps) { return true }
  prove every throws: List<Throw> {
    if @admits(routes, throws) { (@open_laps(throws) - fewest).floor_mod(stride.laps) == 0 }
  } by {
    totals_keep_stride(self, routes, swaps, stride, throws)
  }

  false
}

// A slot could give up the landing that it has in the arrangement with the fewest laps, and take
// this one at the cost of some extra laps.
data Swap { landing: Size, extra_laps: Int }

// Returns the swaps that would free each landing. Of a route's laps it takes the first two, since
// those show all the differences that there are.
fn Lookahead.swaps(self, routes: [List<Route>]) -> List<List<Swap>> {
  proved require @is_for(routes)
  claim @lists_swaps(routes, result, routes.size)

  var swaps = List.filled(routes.size, List<Swap>())
  for slot, edge in @fewest.held {
    held = edge else continue
    for done, route in routes[slot] {
      invariant every other in routes[slot][..done] {
        @lists_route(swaps[held.column], held, other)
      }

      if not @fewest.is_column_open[route.landing] { continue }
      swap = Swap { landing: route.landing, extra_laps: route.fewest_laps - held.cost }
      swaps[held.column].push(swap)
      if route.most_laps > route.fewest_laps {
        swaps[held.column].push(Swap { ..swap, extra_laps: swap.extra_laps + 1 })
      }
    }
  }

  swaps
}

// A number of laps that divides the extra laps around every cycle of swaps, and the evidence for
// it: a component and a level for each landing. Any two arrangements differ by such cycles, so
// their totals differ by a multiple of it.
data Stride { laps: Int, components: List<Int>, levels: List<Int> } where laps > 1

// No swap climbs to a higher component, so a cycle stays inside one. There, each swap's extra laps
// are the change in level, give or take some strides.
fn Stride.fits(self, swaps: [List<Swap>]) -> Bool {
  claim if result { @explains(swaps) }

  for landing, freeing in swaps {
    for swap in freeing {
      descent = @components[landing] - @components[swap.landing]
      surplus = @levels[landing] + swap.extra_laps - @levels[swap.landing]
      if descent < 0 or (descent == 0 and surplus.floor_mod(@laps) != 0) { return false }
    }
  }

  true
}

// Returns the greatest common divisor of the extra laps around every cycle of swaps, if it's
// over 1.
fn longest_stride(swaps: [List<Swap>]) -> Stride? {
  successors = swaps.map(freeing => freeing.map(swap => Int(swap.landing)))
  components = Graph.of_lists(successors).strongly_connected_components().labels

  // Cycles stay inside a component. Each landing there gets the extra laps of one path to it, and
  // any other way in shows a difference.
  var levels: List<Int?> = List.filled(swaps.size, none), divisor = 0
  for root in 0..swaps.size {
    if levels[root] is not none { continue }
    levels[root] = 0
    var pending: List<(Size, Int)> = [(root, 0)]
    while pending.pop() is some((landing, level)) {
      for swap in swaps[landing] {
        if components[swap.landing] != components[root] { continue }
        reached = level + swap.extra_laps
        if levels[swap.landing] is some(known) {
          divisor = divisor.gcd(reached - known)
          if divisor == 1 { return none }
        } else {
          levels[swap.landing] = reached
          pending.push((swap.landing, reached))
        }
      }
    }
  }

  Stride {
    laps: divisor,
    components: components.map(label => Int(label)),
    levels: levels.map(
      level => level else panic("each landing is a root, or was reached from one")
    ),
  }
}
