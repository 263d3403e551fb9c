// Says whether a pattern meets the sheet's demands.
import ./act { Act, Throw, Want }
import ./rules

pub fn are_met(act: Act, throws: [Throw]) -> Bool {
  claim result == rules.meets_demands(act, throws)

  act.demands.all(demand => match demand.goal {
    :want(want) => is_met(act, want, throws)
    :together => unlinked_sides(act, throws) is none
  })
}

fn is_met(act: Act, want: Want, throws: [Throw]) -> Bool {
  claim result == rules.meets_want(act, want, throws)

  var count = 0
  for slot, throw in throws {
    if counts(act, want, slot, throw) { count += 1 }
  }

  want.fewest <= count <= (want.most else count)
}

pub fn counts(act: Act, want: Want, slot: Size, throw: Throw) -> Bool {
  claim result == rules.is_counted(act, want, slot, throw)

  ticks = act.duration(slot, throw)
  is_of_kind(act, want, slot, throw.landing)
    and max(want.durations.low else 0, 1) <= ticks <= (want.durations.high else ticks)
}

pub fn is_of_kind(act: Act, want: Want, slot: Size, landing: Size) -> Bool {
  (thrower, catcher) = (act.juggler_of(slot), act.juggler_of(landing))
  match want.kind {
    :selfs => want.juggler == thrower == catcher
    :passes(to) => want.juggler == thrower and thrower != catcher and (to else catcher) == catcher
    :throws => want.juggler == thrower
    :catches(from) =>
      want.juggler == catcher and thrower != catcher and (from else thrower) == thrower
  }
}

// Returns a way to split the jugglers into two sides with no pass between them, if there is one.
pub fn unlinked_sides(act: Act, throws: [Throw]) -> List<Bool>? {
  claim (result is none) == rules.is_one_group(act, throws)
  claim if result is some(sides) { rules.is_split(act, sides) }

  // Each juggler's group is named for one of its members.
  var groups = List.filled_by(act.jugglers.size, juggler => Int(juggler))
  for slot, throw in throws {
    invariant groups.size == act.jugglers.size
    invariant every done in 0..slot {
      groups[rules.owner(act, done)] == groups[rules.owner(act, throws[done].landing)]
    }

    // A split that no pass crosses never divides a group.
    invariant every other: List<Bool> {
      if other.size == groups.size and not rules.has_crossing(act, other, throws) {
        every juggler, group in groups { other.get(group) == other[juggler] }
      }
    }

    (kept, merged) = (groups[act.juggler_of(slot)], groups[act.juggler_of(throw.landing)])
    if kept != merged {
      groups = groups.map(group => if group == merged { kept } else { group })
    }
  }

  sides = groups.map(group => group == groups[0])
  if sides.has(false) { sides } else { none }
}
