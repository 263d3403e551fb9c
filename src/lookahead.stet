// Spots dead ends early, so that the search doesn't have to try every way through them.
import ./assignment { Assignment, Edge }
import ./routes { Route }

// Each slot that has yet to throw is a row, and each that has yet to be landed on is a column.
pub type Lookahead { fewest: Assignment, most: Assignment }

pub fn Lookahead.new(routes: [List<Route>]) -> Lookahead {
  Lookahead {
    fewest: priced(routes, route => route.fewest_laps),
    most: priced(routes, route => -route.most_laps),
  }
}

fn priced(routes: [List<Route>], cost: fn(Route) -> Int) -> Assignment {
  var edges = List<Edge>()
  for row, choices in routes {
    for route in choices {
      edges.push(Edge { row, column: route.landing, cost: cost(route) })
    }
  }

  Assignment.new(routes.size, edges)
}

pub fn Lookahead.choose(edit self, slot: Size, landing: Size) {
  @fewest.close(slot, landing)
  @most.close(slot, landing)
}

pub fn Lookahead.take_back(edit self, slot: Size, landing: Size) {
  @fewest.reopen(slot, landing)
  @most.reopen(slot, landing)
}

// Returns the fewest and the most laps that the open slots can take, or none if they can't each
// have a landing of their own.
pub fn Lookahead.lap_range(edit self) -> (Int, Int)? { (try @fewest.solve(), -(try @most.solve())) }

// Returns false only if the open slots can't take exactly this many laps.
pub fn Lookahead.may_take(edit self, laps: Int) -> Bool {
  (fewest, most) = @lap_range() else return false
  fewest <= laps <= most
}
