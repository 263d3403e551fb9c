// Cuts the routes into pieces whose throws are all the same to every `want`.
import ./act { Act, Throw, Want }
import ./demands
import ./routes { Route }
import ./rules

// A pattern makes one choice for each slot, and that settles what each `want` counts.
pub data Choice { slot: Size, route: Route }

pub fn Choice.shortest_throw(self) -> Throw {
  Throw { landing: @route.landing, laps: @route.fewest_laps }
}

pub fn Choice.thrower(self, act: Act) -> Size { act.juggler_of(@slot) }
pub fn Choice.catcher(self, act: Act) -> Size { act.juggler_of(@route.landing) }
pub fn Choice.duration(self, act: Act) -> Int { act.duration(@slot, @shortest_throw()) }

pub spec fn Choice.covers(self, slot: Int, throw: Throw) -> Bool {
  @slot == slot and @route.covers(throw)
}

pub spec fn Choice.is_made_by(self, throws: [Throw]) -> Bool {
  @slot < throws.size and @route.covers(throws[@slot])
}

// The `want` counts all of the choice's throws, or none of them.
pub spec fn Choice.is_undivided_by(self, act: Act, want: Want) -> Bool {
  shortest = Throw { landing: @route.landing, laps: @route.fewest_laps }
  every throw: Throw {
    if @route.covers(throw) {
      rules.is_counted(act, want, @slot, throw) == rules.is_counted(act, want, @slot, shortest)
    }
  }
}

pub spec fn Choice.is_undivided(self, act: Act) -> Bool {
  opaque
  every demand in act.demands {
    if demand.goal is :want(want) { @is_undivided_by(act, want) }
  }
}

// Each throw that could be part of a completion is in just one choice.
pub spec fn are_choices_for(act: Act, choices: [Choice]) -> Bool {
  (every choice in choices { choice.is_undivided(act) })
    and every slot in 0..rules.slot_count(act) {
      every throw: Throw {
        if routes.is_useful(act, slot, throw) {
          choices.count(choice => choice.covers(slot, throw)) == 1
        }
      }
    }
}

pub fn all(act: Act) -> List<Choice> {
  claim are_choices_for(act, result)

  var found = List<Choice>()
  for slot in 0..act.slot_count() {
    invariant every other in 0..rules.slot_count(act) {
      every throw: Throw {
        if routes.is_useful(act, other, throw) {
          found.count(choice => choice.covers(other, throw)) == if other < slot { 1 } else { 0 }
        }
      }
    }

    found.append(for_slot(act, slot))
  }

  found
}

fn for_slot(act: Act, slot: Size) -> List<Choice> {
  claim every choice in result { choice.is_undivided(act) }
  claim every other: Int {
    every throw: Throw {
      if routes.is_useful(act, other, throw) {
        result.count(choice => choice.covers(other, throw)) == if other == slot { 1 } else { 0 }
      }
    }
  }

  open_routes = routes.from_slot(act, slot)
  var found = List<Choice>()
  for done, route in open_routes {
    invariant every other: Int {
      every throw: Throw {
        found.count(choice => choice.covers(other, throw))
          == if other == slot { open_routes[..done].count(each => each.covers(throw)) } else { 0 }
      }
    }

    found.append(pieces(act, slot, route))
  }

  found
}

fn pieces(act: Act, slot: Size, route: Route) -> List<Choice> {
  claim every choice in result { choice.is_undivided(act) }
  claim every other: Int {
    every throw: Throw {
      result.count(choice => choice.covers(other, throw))
        == if other == slot and route.covers(throw) { 1 } else { 0 }
    }
  }

  var found = List<Choice>(), first: Int = route.fewest_laps
  while first <= route.most_laps {
    invariant every other: Int {
      every throw: Throw {
        found.count(choice => choice.covers(other, throw))
          == if other == slot and route.covers(throw) and throw.laps < first { 1 } else { 0 }
      }
    }

    piece = first_piece(act, Choice { slot, route: Route { ..route, fewest_laps: first } })
    found.push(piece)
    first = piece.route.most_laps + 1
  }

  found
}

// Cuts the longer throws off a choice, until no `want` divides it.
fn first_piece(act: Act, whole: Choice) -> Choice {
  require whole.route.fewest_laps <= whole.route.most_laps
  claim result.is_undivided(act) and result.slot == whole.slot
  claim result.route == Route { ..whole.route, most_laps: result.route.most_laps }
  claim whole.route.fewest_laps <= result.route.most_laps <= whole.route.most_laps

  var piece = whole
  for demand in act.demands {
    :want(want) = demand.goal else continue
    extra = laps_alike(act, want, whole.slot, whole.shortest_throw()) else continue
    piece.route.most_laps = min(piece.route.most_laps, whole.route.fewest_laps + extra)
  }

  piece
}

// Returns how many laps the throw could gain and still be the same to the `want`, or none if any
// number would do.
fn laps_alike(act: Act, want: Want, slot: Size, throw: Throw) -> Size? {
  claim every longer: Throw {
    if longer.landing == throw.landing
        and throw.laps <= longer.laps
        and (if result is some(extra) { longer.laps <= throw.laps + extra }) {
      rules.is_counted(act, want, slot, longer) == rules.is_counted(act, want, slot, throw)
    }
  }

  if not demands.is_of_kind(act, want, slot, throw.landing) { return none }
  ticks = act.duration(slot, throw)
  shortest = max(want.durations.low else 0, 1)
  longest_alike = if ticks < shortest { shortest - 1 } else { try want.durations.high }
  if ticks > longest_alike { none } else { (longest_alike - ticks) / act.lap_ticks() }
}
