// Cuts the routes into pieces whose throws are all the same to every `want`.
import ./act { Act, Throw, Want }
import ./demands
import ./routes { Route }

// A pattern makes one choice for each slot, and that settles what each `want` counts.
pub data Choice { slot: Size, route: Route }

pub fn Choice.shortest_throw(self) -> Throw {
  Throw { landing: @route.landing, laps: @route.fewest_laps }
}

pub fn Choice.thrower(self, act: Act) -> Size { act.juggler_of(@slot) }
pub fn Choice.duration(self, act: Act) -> Int { act.duration(@slot, @shortest_throw()) }

pub fn all(act: Act) -> List<Choice> {
  var found = List<Choice>()
  for slot, open_routes in routes.all(act) {
    for route in open_routes { add_pieces(act, slot, route, edit found) }
  }

  found
}

fn add_pieces(act: Act, slot: Size, route: Route, edit found: List<Choice>) {
  var first: Int = route.fewest_laps
  while first <= route.most_laps {
    var last: Int = route.most_laps
    for demand in act.demands {
      :want(want) = demand.goal else continue
      extra =
        laps_alike(act, want, slot, Throw { landing: route.landing, laps: first }) else continue
      last = min(last, first + extra)
    }

    found.push(Choice { slot, route: Route { ..route, fewest_laps: first, most_laps: last } })
    first = last + 1
  }
}

// Returns how many laps the throw could gain and still be the same to the `want`, or none if any
// number would do.
fn laps_alike(act: Act, want: Want, slot: Size, throw: Throw) -> Int? {
  if not demands.is_of_kind(act, want, slot, throw.landing) { return none }
  ticks = act.duration(slot, throw)
  shortest = max(want.durations.low else 0, 1)
  longest_alike = if ticks < shortest { shortest - 1 } else { try want.durations.high }
  if ticks > longest_alike { none } else { (longest_alike - ticks) / act.lap_ticks() }
}
