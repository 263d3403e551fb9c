// The order in which a slot's throws are tried, which is also the order of the completions.
//
// Each blank aims at the average duration that the blanks still need. That keeps the first
// completions even, with no towering throw at the end.
part proofs/order

import ./act { Act, Throw }
import ./routes { Route }
import ./rules

// The durations that are still to be chosen: how many there are, and what they have to add up to.
pub type Blanks { count: Int, ticks: Int }

pub spec fn Blanks.are_left_by(self, act: Act, path: [Throw]) -> Bool {
  @count == blanks_after(act, path) and @ticks == ticks_to_fill(act, path)
}

pub fn Blanks.of(act: Act) -> Blanks {
  claim result.are_left_by(act, [])

  var count = 0, ticks = act.clubs * act.lap_ticks()
  for slot in 0..act.slot_count() {
    invariant count == blanks_before(act, slot)
    invariant ticks == act.clubs * rules.lap_ticks(act) - fixed_ticks(act, slot)

    if act.wish(slot).duration is some(fixed) { ticks -= fixed } else { count += 1 }
  }

  Blanks { count, ticks }
}

pub fn Blanks.fill(edit self, act: Act, slot: Size, throw: Throw) {
  if act.wish(slot).duration is not none { return }
  @count -= 1
  @ticks -= act.duration(slot, throw)
}

// Undoes `fill`.
pub fn Blanks.reopen(edit self, act: Act, slot: Size, throw: Throw) {
  if act.wish(slot).duration is not none { return }
  @count += 1
  @ticks += act.duration(slot, throw)
}

// Rounded up to a half tick, the average ranks whole ticks just as it would if it were exact, since
// a tie goes to the shorter throw.
pub fn Blanks.aim(self) -> Int {
  if @count > 0 { (2 * @ticks).ceil_div(@count) } else { 0 }
}

// Orders a slot's throws, with no ties: nearest to the aim, then lower, then a self before a pass.
// The aim, and distances from it, are in half ticks.
pub type Rank = (Int, Int, Bool, Int)

pub fn rank(act: Act, slot: Size, throw: Throw, aim: Int) -> Rank {
  claim result.0 == distance_from(act, slot, throw, aim)
    and result.1 == rules.duration(act, slot, throw)
  claim result.2 == is_a_pass(act, slot, throw) and result.3 == throw.landing

  duration = act.duration(slot, throw)
  is_pass = act.juggler_of(throw.landing) != act.juggler_of(slot)
  ((2 * duration - aim).abs(), duration, is_pass, throw.landing)
}

pub data Ranked { rank: Rank, throw: Throw }

// Returns the route's first throw of those that rank after the rejected one, as the next after the
// path. A route may have a million throws, so this doesn't go through them.
pub fn first_on_route(
  act: Act,
  path: [Throw],
  aim: Int,
  rejected: Ranked?,
  route: Route,
) -> Ranked? {
  proved require aim == aim_after(act, path) and is_ranked_after(act, path, none, rejected)
  proved require route.fewest_laps <= route.most_laps

  spec last = rejected.map(passed => passed.throw)
  claim is_ranked_after(act, path, last, result)
  claim if result is some(first) { route.covers(first.throw) }
  claim every throw: Throw {
    if route.covers(throw) { leads(act, path, last, result, throw) }
  }

  // It's one of the two just outside the rejected throw's distance, on either side of the aim.
  slot = path.size
  distance = if rejected is some(passed) { passed.rank.0 } else { 0 }
  gap = act.duration(slot, Throw { landing: route.landing, laps: 0 })
  below = (aim - distance - 2 * gap).floor_div(2 * act.lap_ticks())
  above = (aim + distance - 2 * gap).ceil_div(2 * act.lap_ticks())
  candidates = [below - 1, below, above, above + 1]
  var best: Ranked? = none
  for tried, laps in candidates {
    invariant is_ranked_after(act, path, last, best)
    invariant every at in 0..tried { leads(act, path, last, best, clamped(route, candidates[at])) }

    throw = Throw { landing: route.landing, laps: laps.clamp(route.fewest_laps, route.most_laps) }
    place = rank(act, slot, throw, aim)
    if rejected is some(passed) and place <= passed.rank { continue }
    if best is some(leader) and leader.rank <= place { continue }
    best = Ranked { rank: place, throw }
  }

  proof candidates_suffice(act, path, last, best, route, distance, below, above)
  best
}

// Returns the aim that each of the throws was chosen by, going back from the blanks that they left.
pub fn aims(act: Act, throws: [Throw], left: Blanks) -> List<Int> {
  proved require throws.size <= rules.slot_count(act) and left.are_left_by(act, throws)
  claim are_aims(act, throws, result)

  var found = List.filled(throws.size, 0), blanks = left
  for slot, throw in reverse throws {
    invariant blanks.are_left_by(act, throws[..slot])

    blanks.reopen(act, slot, throw)
    prove blanks.are_left_by(act, throws[..slot])
    found[slot] = blanks.aim()
    prove found[slot] == aim_after(act, throws[..slot])
  }

  found
}

// The aims are those of `throws`, which `other` shares up to the first slot where they differ.
pub fn is_listed_before(act: Act, other: [Throw], throws: [Throw], aims: [Int]) -> Bool {
  proved require other.size == throws.size and are_aims(act, throws, aims)
  claim result == (other != throws and not comes_after(act, throws, other))

  for slot, throw in throws {
    if other[slot] != throw {
      proof first_difference_decides(act, throws, other, slot)
      return rank(act, slot, other[slot], aims[slot]) < rank(act, slot, throw, aims[slot])
    }
  }

  false
}
