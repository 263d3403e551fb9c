import ./model
import ./shorthand { act_of }

fn throws_of(route: Route) -> List<Throw> {
  List.filled_by(route.most_laps + 1 - route.fewest_laps, extra => Throw {
    landing: route.landing,
    laps: route.fewest_laps + extra,
  })
}

test "a route is cut where a `want` starts and stops counting, and after an empty hand" {
  act = act_of("clubs 9;juggler A;selfs 0..;throws ?;want 1 self of 3..4;want 1 throw")
  expect all(act).map(choice => (choice.route.fewest_laps, choice.route.most_laps))
    == [(0, 0), (1, 2), (3, 4), (5, 9)]
}

test "the choices have each of the routes' throws once, and no `want` divides one" (seed: u32) {
  act = model.with_demands(each(model.small_act(seed), model.open_act(seed)), [], seed)
  found = all(act)
  for slot, open_routes in routes.all(act) {
    expect found.filter(choice => choice.slot == slot).flat_map(choice => throws_of(choice.route))
      == open_routes.flat_map(throws_of)
  }

  for demand in act.demands {
    :want(want) = demand.goal else continue
    for choice in found {
      is_counted = demands.counts(act, want, choice.slot, choice.shortest_throw())
      expect throws_of(choice.route)
        .all(throw => demands.counts(act, want, choice.slot, throw) == is_counted)
    }
  }
}
