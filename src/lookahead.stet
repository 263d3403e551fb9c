// Spots dead ends early, so that the search doesn't have to try every way through them.
import graph { Graph }
import ./assignment { Assignment, Edge }
import ./routes { Route }

// Each slot that has yet to throw is a row, and each that has yet to be landed on is a column.
pub type Lookahead { fewest: Assignment, most: Assignment }

pub fn Lookahead.new(routes: [List<Route>]) -> Lookahead {
  Lookahead {
    fewest: priced(routes, route => route.fewest_laps),
    most: priced(routes, route => -route.most_laps),
  }
}

fn priced(routes: [List<Route>], cost: fn(Route) -> Int) -> Assignment {
  var edges = List<Edge>()
  for row, choices in routes {
    for route in choices {
      edges.push(Edge { row, column: route.landing, cost: cost(route) })
    }
  }

  Assignment.new(routes.size, edges)
}

pub fn Lookahead.choose(edit self, slot: Size, landing: Size) {
  @fewest.close(slot, landing)
  @most.close(slot, landing)
}

pub fn Lookahead.take_back(edit self, slot: Size, landing: Size) {
  @fewest.reopen(slot, landing)
  @most.reopen(slot, landing)
}

// Returns the fewest and the most laps that the open slots can take, or none if they can't each
// have a landing of their own.
pub fn Lookahead.lap_range(edit self) -> (Int, Int)? { (try @fewest.solve(), -(try @most.solve())) }

// Returns false only if the open slots can't take exactly this many laps.
pub fn Lookahead.may_take(edit self, routes: [List<Route>], laps: Int) -> Bool {
  (fewest, most) = @lap_range() else return false
  if laps <= fewest or laps >= most { return laps == fewest or laps == most }

  // Totals can be too far apart to hit this one. With only selfs of 3 and passes of 4, two jugglers
  // trade passes in pairs, so at an odd period they can keep up 6 or 8 clubs but never 7.
  (laps - fewest) % stride(@swaps(routes)) == 0
}

// A slot could give up the landing that it has in the arrangement with the fewest laps, and take
// this one at the cost of some extra laps.
data Swap { landing: Size, extra_laps: Int }

// Returns the swaps that would free each landing. Of a route's laps it takes the first two, since
// those show all the differences that there are.
fn Lookahead.swaps(self, routes: [List<Route>]) -> List<List<Swap>> {
  var swaps = List.filled(routes.size, List<Swap>())
  for slot, edge in @fewest.held {
    held = edge else continue
    for route in routes[slot] {
      if not @fewest.is_column_open[route.landing] { continue }
      for laps in route.fewest_laps..=min(route.fewest_laps + 1, route.most_laps) {
        swaps[held.column].push(Swap { landing: route.landing, extra_laps: laps - held.cost })
      }
    }
  }

  swaps
}

// Returns the greatest common divisor of the extra laps around every cycle of swaps. Any two
// arrangements differ by such cycles, so their totals differ by a multiple of it.
fn stride(swaps: [List<Swap>]) -> Int {
  successors = swaps.map(choices => choices.map(swap => Int(swap.landing)))
  components = Graph.of_lists(successors).strongly_connected_components().labels

  // Cycles stay inside a component. Each landing there gets the extra laps of one path to it, and
  // any other way in shows a difference.
  var levels: List<Int?> = List.filled(swaps.size, none), divisor = 0
  for root in 0..swaps.size {
    if levels[root] is not none { continue }
    levels[root] = 0
    var pending: List<(Size, Int)> = [(root, 0)]
    while pending.pop() is some((landing, level)) {
      for swap in swaps[landing] {
        if components[swap.landing] != components[root] { continue }
        reached = level + swap.extra_laps
        if levels[swap.landing] is some(known) {
          divisor = divisor.gcd(reached - known)
          if divisor == 1 { return 1 }
        } else {
          levels[swap.landing] = reached
          pending.push((swap.landing, reached))
        }
      }
    }
  }

  divisor
}
