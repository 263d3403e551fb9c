// Solves the landing congruences: which throws can take a club from one slot to another.
//
// A throw from slot a to slot b lasts time(b) - time(a), modulo the length of a lap. The coach's
// wish and the jugglers' limits leave one range of durations, and so one range of laps.
import ./act { Act, Span, Target, Throw }
import ./rules

pub data Route { landing: Size, fewest_laps: Size, most_laps: Size }

pub spec fn Route.covers(self, throw: Throw) -> Bool {
  throw.landing == @landing and @fewest_laps <= throw.laps <= @most_laps
}

pub spec fn is_sound(act: Act, slot: Int, route: Route) -> Bool {
  every throw: Throw {
    if route.covers(throw) { rules.is_allowed(act, slot, throw) }
  }
}

pub spec fn is_useful(act: Act, slot: Int, throw: Throw) -> Bool {
  throw.laps <= act.clubs and rules.is_allowed(act, slot, throw)
}

// No throw that could be part of a completion is left out.
pub spec fn is_complete(act: Act, slot: Int, routes: [Route]) -> Bool {
  every throw: Throw {
    if is_useful(act, slot, throw) {
      any route in routes { route.covers(throw) }
    }
  }
}

pub spec fn never_overlap(routes: [Route]) -> Bool {
  every throw: Throw { routes.count(route => route.covers(throw)) <= 1 }
}

// Returns the routes that the wishes and limits leave open from each slot.
pub fn all(act: Act) -> List<List<Route>> {
  claim result.size == rules.slot_count(act)
  claim every slot in 0..result.size {
    every route in result[slot] { is_sound(act, slot, route) }
  }

  claim every slot in 0..result.size { is_complete(act, slot, result[slot]) }

  List.filled_by(act.slot_count(), slot => from_slot(act, slot))
}

pub fn from_slot(act: Act, slot: Size) -> List<Route> {
  require slot < act.slot_count()
  claim every route in result { is_sound(act, slot, route) }
  claim is_complete(act, slot, result) and never_overlap(result)

  // No limit rules out an empty hand that the coach fixed.
  claim every throw: Throw {
    if rules.is_fixed_empty_hand(act, slot, throw) and rules.keeps_wish(act, slot, throw) {
      any route in result { route.covers(throw) }
    }
  }

  var found = List<Route>()
  for landing in 0..act.slot_count() {
    invariant every throw: Throw {
      if throw.landing < landing and is_useful(act, slot, throw) {
        any route in found { route.covers(throw) }
      }
    }

    invariant every throw: Throw {
      found.count(route => route.covers(throw)) <= if throw.landing < landing { 1 } else { 0 }
    }

    if between(act, slot, landing) is some(route) { found.push(route) }
  }

  found
}

fn between(act: Act, slot: Size, landing: Size) -> Route? {
  require slot < act.slot_count() and landing < act.slot_count()
  claim if result is some(route) { is_sound(act, slot, route) and route.landing == landing }

  claim every throw: Throw {
    if throw.landing == landing and is_useful(act, slot, throw) {
      result is some(route) and route.covers(throw)
    }
  }

  catcher = act.juggler_of(landing)
  if not may_throw_to(act, slot, catcher) { return none }
  span = durations(act, slot, catcher)
  gap = act.time_of(landing) - act.time_of(slot)
  fewest_laps = ((span.low else 0) - gap).ceil_div(act.lap_ticks())

  // Each lap of a throw takes a club, so there's no use in more laps than clubs.
  useful_laps = max(fewest_laps, act.clubs)
  most_laps = if span.high is some(high) {
    min((high - gap).floor_div(act.lap_ticks()), useful_laps)
  } else {
    useful_laps
  }

  prove every throw: Throw {
    if throw.landing == landing {
      rules.duration(act, slot, throw) == gap + throw.laps * act.lap_ticks()
    }
  }

  prove every throw: Throw {
    if throw.landing == landing and is_useful(act, slot, throw) {
      (span.low else 0) <= rules.duration(act, slot, throw)
        and (if span.high is some(high) { rules.duration(act, slot, throw) <= high })
    }
  }

  // Rounding each end inward to whole laps loses no throw.
  proof whole_laps((span.low else 0) - gap, act.lap_ticks())
  proof whole_laps((span.high else 0) - gap, act.lap_ticks())
  if fewest_laps > most_laps { return none }
  Route { landing, fewest_laps, most_laps }
}

proof fn whole_laps(ticks: Int, lap: Int) {
  require lap > 0
  claim every laps: Int { (laps * lap <= ticks) == (laps <= ticks.floor_div(lap)) }
  claim every laps: Int { (laps * lap >= ticks) == (laps >= ticks.ceil_div(lap)) }
}

fn may_throw_to(act: Act, slot: Size, catcher: Size) -> Bool {
  thrower = act.juggler_of(slot)
  is_wished = match act.wish(slot).target {
    :anyone => true
    :any_partner => catcher != thrower
    :only(wished) => catcher == wished
  }

  if not is_wished { return false }
  partners = act.jugglers[thrower].limits.partners else return true
  catcher == thrower or partners.has(catcher)
}

// Returns the durations that a throw from this slot to this catcher may have.
fn durations(act: Act, slot: Size, catcher: Size) -> Span {
  thrower = act.juggler_of(slot)
  limits = act.jugglers[thrower].limits
  fixed = act.wish(slot).duration
  wished = overlap(Span { low: fixed, high: fixed }, Span { high: limits.max })
  if catcher == thrower {
    // An empty hand isn't a throw, so no limit applies to one that the coach fixed.
    if fixed == 0 { return Span { low: 0, high: 0 } }

    // A blank is only left empty if the low end of the limit asks for that.
    span = overlap(wished, limits.selfs)
    return Span { low: span.low else 1, high: span.high }
  }

  limited = overlap(limits.passes, act.jugglers[catcher].limits.catches)
  overlap(overlap(wished, limited), Span { low: 1 })
}

fn overlap(a: Span, b: Span) -> Span {
  Span {
    low: if a.low is some(x) and b.low is some(y) { max(x, y) } else { a.low else b.low },
    high: if a.high is some(x) and b.high is some(y) { min(x, y) } else { a.high else b.high },
  }
}
