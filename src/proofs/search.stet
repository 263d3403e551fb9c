// Why the search lists every completion once: it goes through them in one fixed order.
part of search

spec fn Search.is_ranked_choice(self, rejected: Throw?, best: Ranked?) -> Bool {
  order.is_ranked_after(@act, @throws, rejected, best)
    and if best is some(leader) { @could_complete(leader.throw) }
}

spec fn Search.leads_route(self, rejected: Throw?, best: Ranked?, route: Route) -> Bool {
  every throw: Throw {
    if route.covers(throw) and @could_complete(throw) {
      order.leads(@act, @throws, rejected, best, throw)
    }
  }
}

// The throws are a wanted completion that lies ahead of a search at this point.
spec fn is_left(act: Act, path: [Throw], rejected: Throw?, throws: [Throw]) -> Bool {
  rules.is_wanted(act, throws)
    and (comes_after(act, path, throws) or goes_on(act, path, rejected, throws))
}

proof fn choice_skips_nothing(state: Search, rejected: Throw?, choice: Throw?) {
  spec act = state.act
  spec path = state.throws

  require path.size < state.routes.size
  require if choice is some(throw) { follows(act, path, rejected, throw) }
  require every throw: Throw {
    if state.could_complete(throw) and follows(act, path, rejected, throw) {
      choice is some(best) and not precedes(act, path, throw, best)
    }
  }

  claim every throws: List<Throw> {
    if rules.is_completion(act, throws) {
      goes_on(act, path, rejected, throws)
        == (choice is some(throw)
          and ((path + [throw]).is_prefix_of(throws) or goes_on(act, path, throw, throws)))
    }
  } by {
    if rules.is_completion(act, throws) and path.is_prefix_of(throws) {
      next_throw_could_complete(state, throws)
      if choice is some(throw) { order.ranks_never_tie(act, path, throw, throws[path.size]) }
    }
  }
}

proof fn next_throw_could_complete(state: Search, throws: [Throw]) {
  require rules.is_completion(state.act, throws)
  require state.throws.is_prefix_of(throws), state.throws.size < throws.size
  claim state.could_complete(throws[state.throws.size])

  theorems.completion_lands_apart(state.act, throws)
}

proof fn full_path_completes(state: Search) {
  require state.throws.size == state.routes.size, state.laps_left == 0
  claim rules.is_completion(state.act, state.throws)

  theorems.every_slot_is_fed(state.act, state.throws)
  theorems.durations_add_up(state.act, state.throws)
}

proof fn lookahead_admits_completions(state: Search) {
  claim every throws: List<Throw> {
    if rules.is_completion(state.act, throws) and state.throws.is_prefix_of(throws) {
      state.lookahead.admits(state.routes, throws)
        and state.lookahead.open_laps(throws) == state.laps_left
    }
  } by {
    if rules.is_completion(state.act, throws) and state.throws.is_prefix_of(throws) {
      lookahead_admits(state, throws)
    }
  }
}

proof fn lookahead_admits(state: Search, throws: [Throw]) {
  require rules.is_completion(state.act, throws), state.throws.is_prefix_of(throws)
  claim state.lookahead.admits(state.routes, throws)
  claim state.lookahead.open_laps(throws) == state.laps_left

  theorems.completion_lands_apart(state.act, throws)

  open_laps_are_left(state, throws, throws.size)
}

proof fn open_laps_are_left(state: Search, throws: [Throw], end: Int) {
  require throws.size == state.routes.size, 0 <= end <= throws.size
  claim range_list(0, end)
      .sum(slot => if state.lookahead.open_slots()[slot] { throws[slot].laps } else { 0 })
    == rules.total_laps(throws[..end]) - rules.total_laps(throws[..min(end, state.throws.size)])

  if end > 0 { open_laps_are_left(state, throws, end - 1) }
}

// These throws, for the slots from the position on, would make a completion of any that led to it.
spec fn finishes(act: Act, position: Position, rest: [Throw]) -> Bool {
  position.slot + rest.size == rules.slot_count(act)
    and rules.land_apart(rest)
    and rules.total_laps(rest) == position.laps_left
    and every at, throw in rest {
      rules.is_allowed(act, position.slot + at, throw)
        and position.is_taken.get(throw.landing) == false
    }
}

spec fn is_dead_end(act: Act, position: Position) -> Bool {
  opaque
  every rest: List<Throw> { not finishes(act, position, rest) }
}

spec fn Search.is_at(self, position: Position) -> Bool {
  position.slot == @throws.size
    and position.is_taken == @is_taken
    and position.laps_left == @laps_left
}

proof fn dead_end_is_stuck(state: Search, position: Position) {
  require state.is_at(position), is_dead_end(state.act, position)
  claim state.is_stuck()

  prove every throws: List<Throw> {
    not (rules.is_completion(state.act, throws) and state.throws.is_prefix_of(throws))
  } by {
    if rules.is_completion(state.act, throws) and state.throws.is_prefix_of(throws) {
      completion_finishes(state, position, throws)
    }
  }
}

proof fn completion_finishes(state: Search, position: Position, throws: [Throw]) {
  require state.is_at(position)
  require rules.is_completion(state.act, throws), state.throws.is_prefix_of(throws)
  claim finishes(state.act, position, throws[position.slot..])

  theorems.completion_lands_apart(state.act, throws)
}

proof fn stuck_is_dead_end(state: Search, position: Position) {
  require state.is_at(position), state.is_stuck(), state.act.demands.is_empty()
  claim is_dead_end(state.act, position)

  prove every rest: List<Throw> { not finishes(state.act, position, rest) } by {
    if finishes(state.act, position, rest) { finish_completes(state, position, rest) }
  }
}

proof fn finish_completes(state: Search, position: Position, rest: [Throw]) {
  require state.is_at(position), finishes(state.act, position, rest)
  claim rules.is_completion(state.act, state.throws + rest)

  theorems.every_slot_is_fed(state.act, state.throws + rest)
  theorems.durations_add_up(state.act, state.throws + rest)
}
