// Lists an act's completions one at a time, by choosing a throw for each slot and backtracking.
//
// The durations of a pattern add up to clubs * lap length. Since each slot is landed on once, the
// gaps between slots cancel out of that sum, which leaves that the laps add up to the clubs.
part proofs/search

import ./act { Act, Throw }
import ./demands
import ./lookahead { Lookahead }
import ./order { Blanks, Ranked, comes_after, follows, goes_on, precedes }
import ./planner { Planner }
import ./routes { Route }
import ./rules
import ./start
import ./theorems

// All that the rest of a pattern depends on, whichever throws led up to it.
data Position { slot: Size, is_taken: List<Bool>, laps_left: Int }

// Dead ends only save time, so they're forgotten before they fill the machine's memory. Each takes
// a byte for every slot, and some overhead.
const max_dead_end_bytes = 250_000_000
const overhead_bytes = 150

pub type Search {
  pub readonly act: Act,
  routes: List<List<Route>>,
  lookahead: Lookahead,
  planner: Planner?,
  throws: List<Throw>,   // those chosen so far, for the first slots
  is_taken: List<Bool>,  // for each slot, whether one of those lands on it
  laps_left: Int,
  pub readonly blanks: Blanks,
  dead_ends: Set<Position> = Set(),  // those that got past the lookahead
  is_finished: Bool = false,
}
  claim @routes.size == rules.slot_count(@act) and @is_taken.size == @routes.size
  claim every slot in 0..@routes.size {
    every route in @routes[slot] { routes.is_sound(@act, slot, route) }
  }
  claim @throws.size <= @routes.size and rules.are_allowed(@act, @throws)
  claim rules.land_apart(@throws) and every throw in @throws { @is_taken[throw.landing] }
  claim @laps_left == @act.clubs - rules.total_laps(@throws)
  claim @lookahead.is_for(@routes)
  claim every slot in 0..@routes.size { routes.is_complete(@act, slot, @routes[slot]) }
  claim @blanks.are_left_by(@act, @throws)
  claim every slot in 0..@routes.size {
    (if @is_taken[slot] {
      any throw in @throws { throw.landing == slot }
    })
      and @lookahead.open_landings()[slot] == not @is_taken[slot]
      and @lookahead.open_slots()[slot] == (slot >= @throws.size)
  }
  claim every position in @dead_ends { is_dead_end(@act, position) }
  claim if @planner is some(ahead) { ahead.act == @act }

// The throws are a wanted completion that `next` has yet to return.
pub spec fn Search.is_pending(self, throws: [Throw]) -> Bool {
  rules.is_wanted(@act, throws)
    and not @is_finished
    and (@throws.is_empty() or comes_after(@act, @throws, throws))
}

pub spec fn Search.has_just_returned(self, throws: [Throw]) -> Bool {
  throws == @throws and not @is_finished
}

pub spec fn Search.returned_earlier(self, throws: [Throw]) -> Bool {
  rules.is_wanted(@act, throws) and not @is_pending(throws) and not @has_just_returned(throws)
}

pub fn Search.new(act: Act) -> Search {
  claim result.act == act
  claim every throws: List<Throw> { result.is_pending(throws) == rules.is_wanted(act, throws) }

  open_routes = routes.all(act)
  Search {
    act,
    lookahead: Lookahead.new(open_routes),
    planner: Planner.of(act),
    routes: open_routes,
    throws: [],
    is_taken: List.filled(act.slot_count(), false),
    laps_left: act.clubs,
    blanks: Blanks.of(act),
  }
}

// Returns a throw for each slot, or none once every completion has been returned.
pub fn Search.next(edit self) -> List<Throw>? {
  // This is what callers rely on most, so it's stated outright, though the next claim implies it.
  claim if result is some(throws) { rules.is_wanted(@act, throws) }

  // Each call takes one of the pending completions, and leaves all the others pending. So none is
  // missed or returned twice.
  claim if result is some(throws) {
    (old self).is_pending(throws) and every other: List<Throw> {
      @is_pending(other) == ((old self).is_pending(other) and other != throws)
    }
  } else {
    every other: List<Throw> { not (old self).is_pending(other) and not @is_pending(other) }
  }

  // Callers need these to go on from here, and `--distinct` to tell which starts came earlier.
  claim @act == old @act
  claim if result is some(throws) { @has_just_returned(throws) }

  // The last three are about harm to the performers. They don't go by `is_completion` or its
  // exception for empty hands, so they'd catch a slip in it. First, whatever else the coach fixed,
  // no club is thrown beyond a limit and no blank goes beyond one.
  claim if result is some(throws) {
    every slot in 0..throws.size {
      if rules.duration(@act, slot, throws[slot]) != 0 or @act.wish(slot).duration is none {
        rules.keeps_limits(@act, slot, throws[slot])
      }
    }
  }

  // A blank is only left empty for a juggler whose selfs start at 0.
  claim if result is some(throws) {
    every slot in 0..throws.size {
      if rules.duration(@act, slot, throws[slot]) == 0 and @act.wish(slot).duration is none {
        @act.jugglers[rules.owner(@act, slot)].limits.selfs.low == 0
      }
    }
  }

  // The performers start with just the clubs that the coach asked for.
  claim if result is some(throws) {
    if start.clubs(@act, throws) returns held { held.size == @act.clubs }
  }

  if @throws.is_empty() and not @may_meet_demands() { @is_finished = true }
  if @is_finished { return none }
  var rejected = @take_back()  // This resumes after the previous completion, if there was one.
  var kept = @throws.size      // This many throws are still those of that completion.
  loop {
    invariant @act == old @act and not @is_finished and @throws.size < @routes.size
    invariant every other: List<Throw> {
      (old self).is_pending(other) == is_left(@act, @throws, rejected, other)
    }

    invariant kept <= @throws.size and every other: List<Throw> {
      if kept < @throws.size
          and rules.is_wanted(@act, other)
          and @throws[..kept + 1].is_prefix_of(other) {
        (old self).is_pending(other)
      }
    }

    choice = @choice_after(rejected)
    proof choice_skips_nothing(self, rejected, choice)
    if choice is some(throw) {
      @choose(throw)
      is_full = @throws.size == @act.slot_count()
      if is_full and demands.are_met(@act, @throws) {
        proof full_path_completes(self)
        proof order.full_path_is_listed_once(@act, @throws)
        return @throws
      }

      rejected = if not is_full and @may_go_on() { none } else { @take_back() }
    } else {
      // If these throws had led to a completion, it would have been returned by now. With demands,
      // that may be the fault of the throws themselves, and not of the position that they leave.
      if @throws.size > kept and @act.demands.is_empty() {
        proof order.prefix_is_not_passed(@act, @throws)
        @remember_dead_end()
      }

      rejected = @take_back()
      kept = min(kept, @throws.size)
      if rejected is none { break }
    }
  }

  @is_finished = true
  none
}

fn Search.position(self) -> Position {
  Position { slot: @throws.size, is_taken: @is_taken, laps_left: @laps_left }
}

spec fn Search.is_stuck(self) -> Bool {
  every throws: List<Throw> {
    not (rules.is_wanted(@act, throws) and @throws.is_prefix_of(throws))
  }
}

// Returns false only if no wanted completion begins with the throws so far.
fn Search.may_go_on(edit self) -> Bool {
  claim @act == old @act and @throws == old @throws and @is_finished == old @is_finished
  claim result or @is_stuck()

  position = @position()
  if @dead_ends.has(position) {
    proof dead_end_is_stuck(self, position)
    return false
  }

  proof lookahead_admits_completions(self)
  @lookahead.may_take(@routes, @laps_left) and @may_meet_demands()
}

fn Search.may_meet_demands(edit self) -> Bool {
  claim @act == old @act and @throws == old @throws and @is_finished == old @is_finished
  claim result or @is_stuck()

  edit ahead = @planner else return true
  ahead.can_finish(@throws) != false
}

// Jugglers can often trade throws in very many ways that all leave the same position.
fn Search.remember_dead_end(edit self) {
  proved require @is_stuck() and @act.demands.is_empty()
  claim @act == old @act and @throws == old @throws and @is_finished == old @is_finished

  position = @position()
  proof stuck_is_dead_end(self, position)
  if @dead_ends.size >= max_dead_end_bytes / (@is_taken.size + overhead_bytes) {
    @dead_ends.clear()
  }

  @dead_ends.put(position)
}

spec fn Search.may_choose(self, throw: Throw) -> Bool {
  @throws.size < @routes.size
    and rules.is_allowed(@act, @throws.size, throw)
    and not @is_taken[throw.landing]
}

spec fn Search.could_complete(self, throw: Throw) -> Bool {
  @may_choose(throw)
    and throw.laps <= @laps_left
    and if @throws.size + 1 == @routes.size { throw.laps == @laps_left }
}

fn Search.choose(edit self, throw: Throw) {
  proved require @may_choose(throw)
  claim @act == old @act
    and @throws == old @throws + [throw]
    and @laps_left == old @laps_left - throw.laps

  slot = @throws.size
  @throws.push(throw)
  @is_taken[throw.landing] = true
  @lookahead.choose(slot, throw.landing)
  @laps_left -= throw.laps
  @blanks.fill(@act, slot, throw)
}

// Undoes the latest choice, and returns it.
fn Search.take_back(edit self) -> Throw? {
  claim @act == old @act and @is_finished == old @is_finished
  claim if result is some(throw) {
    @throws + [throw] == old @throws
  } else {
    @throws.is_empty() and (old @throws).is_empty()
  }

  throw = try @throws.pop()
  slot = @throws.size
  @is_taken[throw.landing] = false
  @lookahead.take_back(slot, throw.landing)
  @laps_left += throw.laps
  @blanks.reopen(@act, slot, throw)
  throw
}

// Returns the next slot's best throw of those that rank after the rejected one.
fn Search.choice_after(self, rejected: Throw?) -> Throw? {
  claim if result is some(throw) { @may_choose(throw) }
  claim if result is some(throw) and @throws.size + 1 == @routes.size { throw.laps == @laps_left }
  claim if result is some(throw) { follows(@act, @throws, rejected, throw) }

  // No throw that could be part of a completion is skipped.
  claim every throw: Throw {
    if @could_complete(throw) and follows(@act, @throws, rejected, throw) {
      result is some(best) and not precedes(@act, @throws, throw, best)
    }
  }

  slot = @throws.size
  aim = @blanks.aim()
  prove aim == order.aim_after(@act, @throws)
  floor = rejected.map(throw => Ranked { rank: order.rank(@act, slot, throw, aim), throw })
  owed_laps = if slot == @act.slot_count() - 1 { @laps_left } else { 0 }
  var best: Ranked? = none
  for done, route in @routes[slot] {
    invariant @is_ranked_choice(rejected, best)
    invariant every seen in @routes[slot][..done] { @leads_route(rejected, best, seen) }

    fewest_laps = max(route.fewest_laps, owed_laps)
    most_laps = min(route.most_laps, @laps_left)
    if @is_taken[route.landing] or fewest_laps > most_laps { continue }
    affordable = Route { ..route, fewest_laps, most_laps }
    first = order.first_on_route(@act, @throws, aim, floor, affordable) else continue
    if best is some(leader) and leader.rank <= first.rank { continue }
    best = first
  }

  best?.throw
}
