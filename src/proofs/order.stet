// The order of the completions, for proofs, and why it's a strict one.
part of order

spec fn fixed_duration(act: Act, slot: Int) -> Int? {
  wish = try act.jugglers[rules.owner(act, slot)].wishes.get(rules.beat(act, slot))
  wish.duration.map(ticks => Int(ticks))
}

spec fn fixed_ticks(act: Act, end: Int) -> Int {
  range_list(0, end).sum(slot => fixed_duration(act, slot) else 0)
}

spec fn blanks_before(act: Act, end: Int) -> Int {
  range_list(0, end).count(slot => fixed_duration(act, slot) is none)
}

spec fn blanks_after(act: Act, path: [Throw]) -> Int {
  blanks_before(act, rules.slot_count(act)) - blanks_before(act, path.size)
}

spec fn ticks_to_fill(act: Act, path: [Throw]) -> Int {
  last = path.last()
    else return act.clubs * rules.lap_ticks(act) - fixed_ticks(act, rules.slot_count(act))
  slot = path.size - 1
  ticks_to_fill(act, path[..slot])
    - if fixed_duration(act, slot) is none { rules.duration(act, slot, last) } else { 0 }
}

// The aim depends only on the path, so it's the same each time that the search comes back to it.
pub spec fn aim_after(act: Act, path: [Throw]) -> Int {
  opaque
  if blanks_after(act, path) > 0 {
    (2 * ticks_to_fill(act, path)).ceil_div(blanks_after(act, path))
  } else {
    0
  }
}

spec fn distance_from(act: Act, slot: Int, throw: Throw, aim: Int) -> Int {
  max(2 * rules.duration(act, slot, throw) - aim, aim - 2 * rules.duration(act, slot, throw))
}

spec fn is_a_pass(act: Act, slot: Int, throw: Throw) -> Bool {
  rules.owner(act, throw.landing) != rules.owner(act, slot)
}

spec fn is_rank(place: Rank, act: Act, slot: Int, throw: Throw, aim: Int) -> Bool {
  place.0 == distance_from(act, slot, throw, aim)
    and place.1 == rules.duration(act, slot, throw)
    and place.2 == is_a_pass(act, slot, throw)
    and place.3 == throw.landing
}

// Whether the search tries a before b, as the next throw after the path.
pub spec fn precedes(act: Act, path: [Throw], a: Throw, b: Throw) -> Bool {
  (slot, aim) = (path.size, aim_after(act, path))
  if distance_from(act, slot, a, aim) != distance_from(act, slot, b, aim) {
    distance_from(act, slot, a, aim) < distance_from(act, slot, b, aim)
  } else if rules.duration(act, slot, a) != rules.duration(act, slot, b) {
    rules.duration(act, slot, a) < rules.duration(act, slot, b)
  } else if is_a_pass(act, slot, a) != is_a_pass(act, slot, b) {
    is_a_pass(act, slot, b)
  } else {
    a.landing < b.landing
  }
}

pub spec fn follows(act: Act, path: [Throw], rejected: Throw?, throw: Throw) -> Bool {
  if rejected is some(passed) { precedes(act, path, passed, throw) }
}

// If there's a throw, it has its true rank, and it hasn't been tried.
pub spec fn is_ranked_after(act: Act, path: [Throw], rejected: Throw?, ranked: Ranked?) -> Bool {
  if ranked is some(each) {
    follows(act, path, rejected, each.throw)
      and is_rank(each.rank, act, path.size, each.throw, aim_after(act, path))
  }
}

// The throw has been tried already, or the best so far ranks no later.
pub spec fn leads(act: Act, path: [Throw], rejected: Throw?, best: Ranked?, throw: Throw) -> Bool {
  if follows(act, path, rejected, throw) {
    best is some(leader) and not precedes(act, path, throw, leader.throw)
  }
}

spec fn clamped(route: Route, laps: Int) -> Throw {
  Throw { landing: route.landing, laps: max(route.fewest_laps, min(laps, route.most_laps)) }
}

// A route's throws rank later the farther they are from the aim, so whatever leads the four
// candidates leads them all.
proof fn candidates_suffice(
  act: Act,
  path: [Throw],
  rejected: Throw?,
  best: Ranked?,
  route: Route,
  distance: Int,
  below: Int,
  above: Int,
) {
  spec slot = path.size
  spec aim = aim_after(act, path)
  spec gap = rules.duration(act, slot, Throw { landing: route.landing, laps: 0 })

  require distance
    == if rejected is some(passed) { distance_from(act, slot, passed, aim) } else { 0 }
  require below == (aim - distance - 2 * gap).floor_div(2 * rules.lap_ticks(act))
  require above == (aim + distance - 2 * gap).ceil_div(2 * rules.lap_ticks(act))
  require leads(act, path, rejected, best, clamped(route, below - 1))
  require leads(act, path, rejected, best, clamped(route, below))
  require leads(act, path, rejected, best, clamped(route, above))
  require leads(act, path, rejected, best, clamped(route, above + 1))

  claim every throw: Throw {
    if route.covers(throw) { leads(act, path, rejected, best, throw) }
  } by {
    if route.covers(throw) and follows(act, path, rejected, throw) {
      ticks = rules.duration(act, slot, throw)
      lower = clamped(route, below - 1)
      higher = clamped(route, above + 1)
      prove throw.laps <= below or throw.laps >= above
      prove if throw.laps < below {
        2 * ticks <= 2 * rules.duration(act, slot, lower) < aim - distance
      }

      prove if throw.laps > above {
        2 * ticks >= 2 * rules.duration(act, slot, higher) > aim + distance
      }
    }
  }
}

// At the first slot where the throws leave the path, they do so by a throw that's tried later.
pub spec fn comes_after(act: Act, path: [Throw], throws: [Throw]) -> Bool {
  last = path.last() else return false
  earlier = path[..path.size - 1]
  comes_after(act, earlier, throws) or goes_on(act, earlier, last, throws)
}

// The throws begin with the path, and their next one hasn't been tried.
pub spec fn goes_on(act: Act, path: [Throw], rejected: Throw?, throws: [Throw]) -> Bool {
  path.size < throws.size
    and path.is_prefix_of(throws)
    and follows(act, path, rejected, throws[path.size])
}

pub proof fn ranks_never_tie(act: Act, path: [Throw], a: Throw, b: Throw) {
  claim a == b or precedes(act, path, a, b) or precedes(act, path, b, a)
}

pub proof fn full_path_is_listed_once(act: Act, path: [Throw]) {
  claim not comes_after(act, path, path)
}

pub spec fn are_aims(act: Act, path: [Throw], aims: [Int]) -> Bool {
  aims.size == path.size and every slot, aim in aims { aim == aim_after(act, path[..slot]) }
}

proof fn first_difference_decides(act: Act, path: [Throw], throws: [Throw], slot: Int) {
  require 0 <= slot < path.size <= throws.size
  require path[..slot] == throws[..slot], path[slot] != throws[slot]
  claim comes_after(act, path, throws) == precedes(act, path[..slot], path[slot], throws[slot])

  if slot < path.size - 1 {
    first_difference_decides(act, path[..path.size - 1], throws, slot)
  }
}

pub proof fn prefix_is_not_passed(act: Act, path: [Throw]) {
  claim every throws: List<Throw> {
    if path.is_prefix_of(throws) { not comes_after(act, path, throws) }
  }

  if path.size > 0 { prefix_is_not_passed(act, path[..path.size - 1]) }
}
