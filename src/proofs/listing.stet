// Why `--distinct` shows each pattern once.
part of listing

spec fn is_at_repeat(search: Search, throws: [Throw]) -> Bool {
  any other: List<Throw> {
    search.returned_earlier(other) and rules.is_same_pattern(search.act, throws, other)
  }
}

// The search has returned some start of this pattern.
spec fn has_come_up(search: Search, throws: [Throw]) -> Bool {
  any other: List<Throw> {
    rules.is_wanted(search.act, other)
      and not search.is_pending(other)
      and rules.is_same_pattern(search.act, throws, other)
  }
}

spec fn shows_each_pattern_so_far(search: Search, shown: [List<Throw>]) -> Bool {
  every throws: List<Throw> {
    rules.times_shown(search.act, shown, throws) == if has_come_up(search, throws) { 1 } else { 0 }
  }
}

// A repeat needs nothing more to be shown, and anything else needs one of its starts.
proof fn each_pattern_counts_once(
  before: Search,
  after: Search,
  found: List<Throw>,
  shown: [List<Throw>],
) {
  spec act = after.act

  require before.act == act, shows_each_pattern_so_far(before, shown)
  require before.is_pending(found), after.has_just_returned(found)
  require every other: List<Throw> {
    after.is_pending(other) == (before.is_pending(other) and other != found)
  }

  claim if is_at_repeat(after, found) {
    shows_each_pattern_so_far(after, shown)
  } else {
    every start: List<Throw> {
      if rules.is_same_pattern(act, found, start) {
        shows_each_pattern_so_far(after, shown + [start])
      }
    }
  }

  rotations.patterns_never_overlap(act, found)
  prove is_at_repeat(after, found) == has_come_up(before, found)
  prove every throws: List<Throw> {
    if rules.is_same_pattern(act, throws, found) {
      has_come_up(before, throws) == has_come_up(before, found)
    }
  }

  prove every throws: List<Throw> {
    has_come_up(after, throws)
      == (has_come_up(before, throws) or rules.is_same_pattern(act, throws, found))
  }
}

proof fn every_pattern_is_shown(search: Search, shown: [List<Throw>]) {
  require shows_each_pattern_so_far(search, shown)
  require every throws: List<Throw> { not search.is_pending(throws) }
  claim every throws: List<Throw> {
    if rules.is_wanted(search.act, throws) { rules.times_shown(search.act, shown, throws) == 1 }
  } by {
    if rules.is_wanted(search.act, throws) { rotations.patterns_never_overlap(search.act, throws) }
  }
}
