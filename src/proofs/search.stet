// Why the search lists every completion once: it goes through them in one fixed order.
part of search

spec fn fixed_duration(act: Act, slot: Int) -> Int? {
  wish = try act.jugglers[rules.owner(act, slot)].wishes.get(rules.beat(act, slot))
  wish.duration.map(ticks => Int(ticks))
}

spec fn fixed_ticks(act: Act, end: Int) -> Int {
  range_list(0, end).sum(slot => fixed_duration(act, slot) else 0)
}

spec fn blanks_before(act: Act, end: Int) -> Int {
  range_list(0, end).count(slot => fixed_duration(act, slot) is none)
}

spec fn blanks_after(act: Act, path: [Throw]) -> Int {
  blanks_before(act, rules.slot_count(act)) - blanks_before(act, path.size)
}

spec fn ticks_to_fill(act: Act, path: [Throw]) -> Int {
  last = path.last()
    else return act.clubs * rules.lap_ticks(act) - fixed_ticks(act, rules.slot_count(act))
  slot = path.size - 1
  ticks_to_fill(act, path[..slot])
    - if fixed_duration(act, slot) is none { rules.duration(act, slot, last) } else { 0 }
}

// The aim depends only on the path, so it's the same each time that the search comes back to it.
spec fn aim_after(act: Act, path: [Throw]) -> Int {
  opaque
  if blanks_after(act, path) > 0 {
    (2 * ticks_to_fill(act, path)).ceil_div(blanks_after(act, path))
  } else {
    0
  }
}

spec fn distance_from(act: Act, slot: Int, throw: Throw, aim: Int) -> Int {
  max(2 * rules.duration(act, slot, throw) - aim, aim - 2 * rules.duration(act, slot, throw))
}

spec fn is_a_pass(act: Act, slot: Int, throw: Throw) -> Bool {
  rules.owner(act, throw.landing) != rules.owner(act, slot)
}

spec fn is_rank(place: Rank, act: Act, slot: Int, throw: Throw, aim: Int) -> Bool {
  place.0 == distance_from(act, slot, throw, aim)
    and place.1 == rules.duration(act, slot, throw)
    and place.2 == is_a_pass(act, slot, throw)
    and place.3 == throw.landing
}

// Whether the search tries a before b, as the next throw after the path.
spec fn precedes(act: Act, path: [Throw], a: Throw, b: Throw) -> Bool {
  (slot, aim) = (path.size, aim_after(act, path))
  if distance_from(act, slot, a, aim) != distance_from(act, slot, b, aim) {
    distance_from(act, slot, a, aim) < distance_from(act, slot, b, aim)
  } else if rules.duration(act, slot, a) != rules.duration(act, slot, b) {
    rules.duration(act, slot, a) < rules.duration(act, slot, b)
  } else if is_a_pass(act, slot, a) != is_a_pass(act, slot, b) {
    is_a_pass(act, slot, b)
  } else {
    a.landing < b.landing
  }
}

spec fn follows(act: Act, path: [Throw], rejected: Throw?, throw: Throw) -> Bool {
  if rejected is some(passed) { precedes(act, path, passed, throw) }
}

spec fn Search.is_ranked_choice(self, rejected: Throw?, best: (Rank, Throw)?) -> Bool {
  if best is some((place, throw)) {
    @could_complete(throw)
      and follows(@act, @throws, rejected, throw)
      and is_rank(place, @act, @throws.size, throw, aim_after(@act, @throws))
  }
}

// The throw has been tried already, or the best so far ranks no later.
spec fn Search.leads(self, rejected: Throw?, best: (Rank, Throw)?, throw: Throw) -> Bool {
  if follows(@act, @throws, rejected, throw) {
    best is some((_, leader)) and not precedes(@act, @throws, throw, leader)
  }
}

spec fn Search.leads_route(self, rejected: Throw?, best: (Rank, Throw)?, route: Route) -> Bool {
  every throw: Throw {
    if route.covers(throw) and @could_complete(throw) { @leads(rejected, best, throw) }
  }
}

spec fn clamped(landing: Size, laps: Int, fewest: Size, most: Size) -> Throw {
  Throw { landing, laps: max(fewest, min(laps, most)) }
}

// A route's throws rank later the farther they are from the aim, so whatever leads the four
// candidates leads them all.
proof fn candidates_suffice(
  state: Search,
  rejected: Throw?,
  best: (Rank, Throw)?,
  route: Route,
  fewest: Size,
  most: Size,
  distance: Int,
  below: Int,
  above: Int,
) {
  spec act = state.act
  spec slot = state.throws.size
  spec aim = aim_after(act, state.throws)
  spec gap = rules.duration(act, slot, Throw { landing: route.landing, laps: 0 })

  require distance
    == if rejected is some(passed) { distance_from(act, slot, passed, aim) } else { 0 }
  require below == (aim - distance - 2 * gap).floor_div(2 * rules.lap_ticks(act))
  require above == (aim + distance - 2 * gap).ceil_div(2 * rules.lap_ticks(act))
  require state.leads(rejected, best, clamped(route.landing, below - 1, fewest, most))
  require state.leads(rejected, best, clamped(route.landing, below, fewest, most))
  require state.leads(rejected, best, clamped(route.landing, above, fewest, most))
  require state.leads(rejected, best, clamped(route.landing, above + 1, fewest, most))

  claim every throw: Throw {
    if throw.landing == route.landing and fewest <= throw.laps <= most {
      state.leads(rejected, best, throw)
    }
  } by {
    if throw.landing == route.landing
        and fewest <= throw.laps <= most
        and follows(act, state.throws, rejected, throw) {
      ticks = rules.duration(act, slot, throw)
      lower = clamped(route.landing, below - 1, fewest, most)
      higher = clamped(route.landing, above + 1, fewest, most)
      prove throw.laps <= below or throw.laps >= above
      prove if throw.laps < below {
        2 * ticks <= 2 * rules.duration(act, slot, lower) < aim - distance
      }

      prove if throw.laps > above {
        2 * ticks >= 2 * rules.duration(act, slot, higher) > aim + distance
      }
    }
  }
}

// At the first slot where the throws leave the path, they do so by a throw that's tried later.
spec fn comes_after(act: Act, path: [Throw], throws: [Throw]) -> Bool {
  last = path.last() else return false
  earlier = path[..path.size - 1]
  comes_after(act, earlier, throws) or goes_on(act, earlier, last, throws)
}

// The throws begin with the path, and their next one hasn't been tried.
spec fn goes_on(act: Act, path: [Throw], rejected: Throw?, throws: [Throw]) -> Bool {
  path.size < throws.size
    and path.is_prefix_of(throws)
    and follows(act, path, rejected, throws[path.size])
}

// The throws are a wanted completion that lies ahead of a search at this point.
spec fn is_left(act: Act, path: [Throw], rejected: Throw?, throws: [Throw]) -> Bool {
  rules.is_wanted(act, throws)
    and (comes_after(act, path, throws) or goes_on(act, path, rejected, throws))
}

proof fn choice_skips_nothing(state: Search, rejected: Throw?, choice: Throw?) {
  spec act = state.act
  spec path = state.throws

  require path.size < state.routes.size
  require if choice is some(throw) { follows(act, path, rejected, throw) }
  require every throw: Throw {
    if state.could_complete(throw) and follows(act, path, rejected, throw) {
      choice is some(best) and not precedes(act, path, throw, best)
    }
  }

  claim every throws: List<Throw> {
    if rules.is_completion(act, throws) {
      goes_on(act, path, rejected, throws)
        == (choice is some(throw)
          and ((path + [throw]).is_prefix_of(throws) or goes_on(act, path, throw, throws)))
    }
  } by {
    if rules.is_completion(act, throws) and path.is_prefix_of(throws) {
      next_throw_could_complete(state, throws)
      if choice is some(throw) { ranks_never_tie(act, path, throw, throws[path.size]) }
    }
  }
}

proof fn ranks_never_tie(act: Act, path: [Throw], a: Throw, b: Throw) {
  claim a == b or precedes(act, path, a, b) or precedes(act, path, b, a)
}

proof fn next_throw_could_complete(state: Search, throws: [Throw]) {
  require rules.is_completion(state.act, throws)
  require state.throws.is_prefix_of(throws), state.throws.size < throws.size
  claim state.could_complete(throws[state.throws.size])

  theorems.completion_lands_apart(state.act, throws)
}

proof fn full_path_is_listed_once(act: Act, path: [Throw]) {
  claim not comes_after(act, path, path)
}

spec fn are_aims(act: Act, path: [Throw], aims: [Int]) -> Bool {
  aims.size == path.size and every slot, aim in aims { aim == aim_after(act, path[..slot]) }
}

proof fn first_difference_decides(act: Act, path: [Throw], throws: [Throw], slot: Int) {
  require 0 <= slot < path.size <= throws.size
  require path[..slot] == throws[..slot], path[slot] != throws[slot]
  claim comes_after(act, path, throws) == precedes(act, path[..slot], path[slot], throws[slot])

  if slot < path.size - 1 {
    first_difference_decides(act, path[..path.size - 1], throws, slot)
  }
}

proof fn lookahead_admits_completions(state: Search) {
  claim every throws: List<Throw> {
    if rules.is_completion(state.act, throws) and state.throws.is_prefix_of(throws) {
      state.lookahead.admits(state.routes, throws)
        and state.lookahead.open_laps(throws) == state.laps_left
    }
  } by {
    if rules.is_completion(state.act, throws) and state.throws.is_prefix_of(throws) {
      lookahead_admits(state, throws)
    }
  }
}

proof fn lookahead_admits(state: Search, throws: [Throw]) {
  require rules.is_completion(state.act, throws), state.throws.is_prefix_of(throws)
  claim state.lookahead.admits(state.routes, throws)
  claim state.lookahead.open_laps(throws) == state.laps_left

  theorems.completion_lands_apart(state.act, throws)

  open_laps_are_left(state, throws, throws.size)
}

proof fn open_laps_are_left(state: Search, throws: [Throw], end: Int) {
  require throws.size == state.routes.size, 0 <= end <= throws.size
  claim range_list(0, end)
      .sum(slot => if state.lookahead.open_slots()[slot] { throws[slot].laps } else { 0 })
    == rules.total_laps(throws[..end]) - rules.total_laps(throws[..min(end, state.throws.size)])

  if end > 0 { open_laps_are_left(state, throws, end - 1) }
}

proof fn prefix_is_not_passed(act: Act, path: [Throw]) {
  claim every throws: List<Throw> {
    if path.is_prefix_of(throws) { not comes_after(act, path, throws) }
  }

  if path.size > 0 { prefix_is_not_passed(act, path[..path.size - 1]) }
}

// These throws, for the slots from the position on, would make a completion of any that led to it.
spec fn finishes(act: Act, position: Position, rest: [Throw]) -> Bool {
  position.slot + rest.size == rules.slot_count(act)
    and rules.land_apart(rest)
    and rules.total_laps(rest) == position.laps_left
    and every at, throw in rest {
      rules.is_allowed(act, position.slot + at, throw)
        and position.is_taken.get(throw.landing) == false
    }
}

spec fn is_dead_end(act: Act, position: Position) -> Bool {
  opaque
  every rest: List<Throw> { not finishes(act, position, rest) }
}

spec fn Search.is_at(self, position: Position) -> Bool {
  position.slot == @throws.size
    and position.is_taken == @is_taken
    and position.laps_left == @laps_left
}

proof fn dead_end_is_stuck(state: Search, position: Position) {
  require state.is_at(position), is_dead_end(state.act, position)
  claim state.is_stuck()

  prove every throws: List<Throw> {
    not (rules.is_completion(state.act, throws) and state.throws.is_prefix_of(throws))
  } by {
    if rules.is_completion(state.act, throws) and state.throws.is_prefix_of(throws) {
      completion_finishes(state, position, throws)
    }
  }
}

proof fn completion_finishes(state: Search, position: Position, throws: [Throw]) {
  require state.is_at(position)
  require rules.is_completion(state.act, throws), state.throws.is_prefix_of(throws)
  claim finishes(state.act, position, throws[position.slot..])

  theorems.completion_lands_apart(state.act, throws)
  prove throws == state.throws + throws[position.slot..]
}

proof fn stuck_is_dead_end(state: Search, position: Position) {
  require state.is_at(position), state.is_stuck(), state.act.demands.is_empty()
  claim is_dead_end(state.act, position)

  prove every rest: List<Throw> { not finishes(state.act, position, rest) } by {
    if finishes(state.act, position, rest) { finish_completes(state, position, rest) }
  }
}

proof fn finish_completes(state: Search, position: Position, rest: [Throw]) {
  require state.is_at(position), finishes(state.act, position, rest)
  claim rules.is_completion(state.act, state.throws + rest)

  theorems.every_slot_is_fed(state.act, state.throws + rest)
  theorems.durations_add_up(state.act, state.throws + rest)
}
