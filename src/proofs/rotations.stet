// Why a completion that's started on another beat is a completion too, if it keeps the wishes.
part of rotations

// The slot is read before this beat of this juggler.
spec fn is_read_by(act: Act, slot: Int, juggler: Int, beat: Int) -> Bool {
  owner(act, slot) < juggler or (owner(act, slot) == juggler and rules.beat(act, slot) < beat)
}

proof fn slot_is_at(act: Act, slot: Int, juggler: Int, beat: Int) {
  require 0 <= juggler < act.jugglers.size, 0 <= beat < act.period
  require slot == beat * act.jugglers.size + juggler
  claim 0 <= slot < slot_count(act)
  claim every other: Int {
    (other == slot) == (owner(act, other) == juggler and rules.beat(act, other) == beat)
  }
}

// This is `later_slot` with no multiplying or dividing.
spec fn stepped(slot: Int, step: Int, size: Int) -> Int {
  if slot + step < size { slot + step } else { slot + step - size }
}

proof fn later_is_stepped(act: Act, slot: Int, beats: Int) {
  spec step = beats * act.jugglers.size
  spec later = later_slot(act, slot, beats)

  require 0 <= slot < slot_count(act), 0 <= beats < act.period

  claim 0 <= step < slot_count(act) and later == stepped(slot, step, slot_count(act))
  claim owner(act, later) == owner(act, slot)
  claim rules.time(act, later)
    == rules.time(act, slot)
      + beats * act.ticks_per_beat
      - if later < step { rules.lap_ticks(act) } else { 0 }

  beat = rules.beat(act, slot) + beats
  slot_is_at(act, later, owner(act, slot), if beat < act.period { beat } else { beat - act.period })
}

spec fn is_moved(throws: [Throw], step: Int, slot: Int, throw: Throw) -> Bool {
  from = stepped(slot, step, throws.size)
  source = throws.get(from) else return false
  throw.landing == source.landing - step + (if source.landing < step { throws.size } else { 0 })
    and throw.laps
      == source.laps + (if from < step { 1 } else { 0 }) - if source.landing < step { 1 } else { 0 }
}

spec fn fills_lap(act: Act, throws: [Throw]) -> Bool {
  throws.size == slot_count(act) and every throw in throws { throw.landing < throws.size }
}

proof fn moved_is_rotation(act: Act, throws: [Throw], beats: Int, moved: [Throw]) {
  require rules.is_completion(act, throws), moved.size == throws.size, 0 <= beats < act.period
  require every slot, throw in moved { is_moved(throws, beats * act.jugglers.size, slot, throw) }
  claim is_rotation(act, throws, beats, moved) and fills_lap(act, moved) and rules.land_apart(moved)

  theorems.completion_lands_apart(act, throws)
  prove fills_lap(act, throws)
  prove every slot in 0..moved.size {
    later = later_slot(act, slot, beats)
    are_alike(act, slot, moved[slot], later, throws[later])
  } by {
    moved_is_alike(act, throws, beats, slot, moved[slot])
  }
}

proof fn moved_is_alike(act: Act, throws: [Throw], beats: Int, slot: Int, throw: Throw) {
  require fills_lap(act, throws), 0 <= beats < act.period, 0 <= slot < throws.size
  require is_moved(throws, beats * act.jugglers.size, slot, throw)
  claim are_alike(
    act,
    slot,
    throw,
    later_slot(act, slot, beats),
    throws[later_slot(act, slot, beats)],
  )

  later_is_stepped(act, slot, beats)
  later_is_stepped(act, throw.landing, beats)
}

proof fn rotation_is_unique(act: Act, throws: [Throw], beats: Int, moved: [Throw]) {
  require is_rotation(act, throws, beats, moved), fills_lap(act, moved)
  claim every other: List<Throw> {
    if rules.is_completion(act, other) and is_rotation(act, throws, beats, other) { other == moved }
  } by {
    if rules.is_completion(act, other) and is_rotation(act, throws, beats, other) {
      prove every slot in 0..moved.size { other[slot] == moved[slot] } by {
        alike_is_equal(act, slot, other[slot], moved[slot])
      }
    }
  }
}

proof fn alike_is_equal(act: Act, slot: Int, a: Throw, b: Throw) {
  require a.landing < slot_count(act), b.landing < slot_count(act)
  claim if are_alike(act, slot, a, slot, b) { a == b }

  prove 0 <= rules.time(act, b.landing) < rules.lap_ticks(act)
}

// A completion is its own start, and the only one, if nobody starts any later.
pub proof fn unmoved(act: Act, throws: [Throw]) {
  require rules.is_completion(act, throws)
  claim every other: List<Throw> {
    (rules.is_completion(act, other) and is_rotation(act, throws, 0, other)) == (other == throws)
  }

  rotation_is_unique(act, throws, 0, throws)
}

// What's worked out for each slot has the same sum and counts, whichever beat it starts on.
proof fn is_reordered<T: Exact>(act: Act, values: [T], beats: Int, moved: [T]) {
  require 0 <= beats < act.period, values.size == slot_count(act), moved.size == values.size
  require every slot, value in moved { value == values[later_slot(act, slot, beats)] }
  claim is_permutation(values, moved)

  step = beats * act.jugglers.size

  prove moved == values[step..] + values[..step]
}

spec fn keeps_wishes(act: Act, throws: [Throw]) -> Bool {
  every slot, throw in throws { rules.keeps_wish(act, slot, throw) }
}

proof fn rotation_is_wanted(act: Act, throws: [Throw], beats: Int, moved: [Throw]) {
  require rules.is_wanted(act, throws), 0 <= beats < act.period
  require is_rotation(act, throws, beats, moved), keeps_wishes(act, moved)
  require fills_lap(act, moved), rules.land_apart(moved)
  claim rules.is_wanted(act, moved)

  prove every slot in 0..moved.size { rules.is_allowed(act, slot, moved[slot]) } by {
    rotation_is_allowed(act, throws, beats, moved, slot)
  }

  theorems.every_slot_is_fed(act, moved)
  total_is_kept(act, throws, beats, moved)
  demands_are_kept(act, throws, beats, moved)
}

proof fn total_is_kept(act: Act, throws: [Throw], beats: Int, moved: [Throw]) {
  require is_rotation(act, throws, beats, moved), 0 <= beats < act.period
  claim rules.total_duration(act, moved) == rules.total_duration(act, throws)

  before = range_list(0, throws.size).map(slot => duration(act, slot, throws[slot]))
  after = range_list(0, moved.size).map(slot => duration(act, slot, moved[slot]))
  is_reordered(act, before, beats, after)
  prove before.sum() == after.sum()
}

proof fn rotation_is_allowed(act: Act, throws: [Throw], beats: Int, moved: [Throw], slot: Int) {
  require rules.are_allowed(act, throws), 0 <= beats < act.period, 0 <= slot < moved.size
  require is_rotation(act, throws, beats, moved), keeps_wishes(act, moved), fills_lap(act, moved)
  claim rules.is_allowed(act, slot, moved[slot])

  later = later_slot(act, slot, beats)
  later_is_stepped(act, slot, beats)
  prove rules.is_allowed(act, later, throws[later])
  prove are_alike(act, slot, moved[slot], later, throws[later])
  if duration(act, slot, moved[slot]) == 0 {
    alike_is_equal(act, slot, moved[slot], Throw { landing: slot, laps: 0 })
    if act.jugglers[owner(act, slot)].limits.selfs.low != 0 {
      empty_hand_stays_fixed(act, throws, beats, moved, slot)
    }
  }
}

spec fn is_empty_hand_of(act: Act, throws: [Throw], juggler: Int, slot: Int) -> Bool {
  owner(act, slot) == juggler
    and throws.get(slot) is some(throw)
    and duration(act, slot, throw) == 0
}

// If all of a juggler's empty hands are fixed, a start that keeps them has none to spare for a
// blank.
proof fn empty_hand_stays_fixed(act: Act, throws: [Throw], beats: Int, moved: [Throw], at: Int) {
  require rules.are_allowed(act, throws), 0 <= beats < act.period, 0 <= at < moved.size
  require is_rotation(act, throws, beats, moved), keeps_wishes(act, moved)
  require duration(act, at, moved[at]) == 0, act.jugglers[owner(act, at)].limits.selfs.low != 0
  claim rules.may_be_empty(act, at)

  juggler = owner(act, at)
  prove every slot in 0..moved.size {
    is_empty_hand_of(act, moved, juggler, slot)
      == is_empty_hand_of(act, throws, juggler, later_slot(act, slot, beats))
  } by {
    later_is_stepped(act, slot, beats)
  }

  before = range_list(0, throws.size).map(slot => is_empty_hand_of(act, throws, juggler, slot))
  after = range_list(0, moved.size).map(slot => is_empty_hand_of(act, moved, juggler, slot))
  is_reordered(act, before, beats, after)
  one_more(before, after, at)
}

proof fn one_more(before: [Bool], after: [Bool], at: Int) {
  require before.size == after.size,
    every slot in 0..before.size {
      if before[slot] { after[slot] }
    }

  claim after.count(it => it)
    >= before.count(it => it)
      + if 0 <= at < after.size and after[at] and not before[at] { 1 } else { 0 }

  if before.size > 0 {
    one_more(before[..before.size - 1], after[..after.size - 1], at)
  }
}

proof fn demands_are_kept(act: Act, throws: [Throw], beats: Int, moved: [Throw]) {
  require is_rotation(act, throws, beats, moved), 0 <= beats < act.period
  require rules.meets_demands(act, throws)
  claim rules.meets_demands(act, moved)

  prove every want: Want {
    rules.meets_want(act, want, moved) == rules.meets_want(act, want, throws)
  } by {
    want_is_kept(act, throws, beats, moved, want)
  }

  prove every sides: List<Bool> {
    if rules.has_crossing(act, sides, throws) { rules.has_crossing(act, sides, moved) }
  } by {
    crossing_is_kept(act, throws, beats, moved, sides)
  }
}

proof fn want_is_kept(act: Act, throws: [Throw], beats: Int, moved: [Throw], want: Want) {
  require is_rotation(act, throws, beats, moved), 0 <= beats < act.period
  claim rules.meets_want(act, want, moved) == rules.meets_want(act, want, throws)

  prove every slot in 0..moved.size {
    later = later_slot(act, slot, beats)
    rules.is_counted(act, want, slot, moved[slot])
      == rules.is_counted(act, want, later, throws[later])
  } by {
    later_is_stepped(act, slot, beats)
  }

  before = range_list(0, throws.size).map(slot => rules.is_counted(act, want, slot, throws[slot]))
  after = range_list(0, moved.size).map(slot => rules.is_counted(act, want, slot, moved[slot]))
  is_reordered(act, before, beats, after)
  prove before.count(it => it)
    == range_list(0, throws.size).count(slot => rules.is_counted(act, want, slot, throws[slot]))
}

proof fn crossing_is_kept(act: Act, throws: [Throw], beats: Int, moved: [Throw], sides: [Bool]) {
  require is_rotation(act, throws, beats, moved), 0 <= beats < act.period
  claim if rules.has_crossing(act, sides, throws) { rules.has_crossing(act, sides, moved) }

  undo = if beats == 0 { 0 } else { act.period - beats }
  rotation_is_undone(act, throws, beats, moved, undo)
  prove every slot in 0..throws.size {
    later = later_slot(act, slot, undo)
    owner(act, later) == owner(act, slot)
      and owner(act, moved[later].landing) == owner(act, throws[slot].landing)
  } by {
    later_is_stepped(act, slot, undo)
  }
}

proof fn rotation_is_undone(act: Act, a: [Throw], beats: Int, b: [Throw], undo: Int) {
  require is_rotation(act, a, beats, b), 0 <= beats < act.period
  require undo == if beats == 0 { 0 } else { act.period - beats }
  claim is_rotation(act, b, undo, a)

  prove every slot in 0..a.size {
    later = later_slot(act, slot, undo)
    are_alike(act, slot, a[slot], later, b[later])
  } by {
    beats_add_up(act, slot, undo, beats)
    prove later_slot(act, later_slot(act, slot, undo), beats) == slot
  }
}

proof fn beats_add_up(act: Act, slot: Int, first: Int, second: Int) {
  require 0 <= slot < slot_count(act), 0 <= first < act.period, 0 <= second < act.period
  claim later_slot(act, later_slot(act, slot, first), second)
    == later_slot(act, slot, stepped(first, second, act.period))

  later_is_stepped(act, slot, first)
  later_is_stepped(act, slot, stepped(first, second, act.period))
}

// Being the same pattern is an equivalence, so no completion belongs to two patterns.
pub proof fn patterns_never_overlap(act: Act, throws: [Throw]) {
  require rules.is_completion(act, throws)
  claim rules.is_same_pattern(act, throws, throws)
  claim every a: List<Throw> {
    every b: List<Throw> {
      if rules.is_same_pattern(act, a, throws) {
        rules.is_same_pattern(act, a, b) == rules.is_same_pattern(act, throws, b)
      } else {
        not (rules.is_same_pattern(act, a, b) and rules.is_same_pattern(act, throws, b))
      }
    }
  } by {
    same_pattern_is_mutual(act, a, throws)
    same_pattern_carries(act, a, throws, b)
  }

  unmoved(act, throws)
}

proof fn same_pattern_is_mutual(act: Act, a: [Throw], b: [Throw]) {
  claim if rules.is_same_pattern(act, a, b) { rules.is_same_pattern(act, b, a) }

  if beats_between(act, a, b) is some(beats) {
    rotation_is_undone(act, a, beats, b, if beats == 0 { 0 } else { act.period - beats })
  }
}

proof fn same_pattern_carries(act: Act, a: [Throw], b: [Throw], c: [Throw]) {
  claim if rules.is_same_pattern(act, a, b) and rules.is_same_pattern(act, b, c) {
    rules.is_same_pattern(act, a, c)
  }

  if beats_between(act, a, b) is some(first) and beats_between(act, b, c) is some(second) {
    both = stepped(second, first, act.period)
    prove every slot in 0..c.size {
      later = later_slot(act, slot, both)
      are_alike(act, slot, c[slot], later, a[later])
    } by {
      beats_add_up(act, slot, second, first)
    }
  }
}

spec fn beats_between(act: Act, a: [Throw], b: [Throw]) -> Int? {
  claim if result is some(beats) {
    0 <= beats < act.period and is_rotation(act, a, beats, b)
  } else {
    not rules.is_same_pattern(act, a, b)
  }

  range_list(0, act.period).find_where(beats => is_rotation(act, a, beats, b))
}

// Whatever doesn't read higher than the low one doesn't read higher than the high one either.
proof fn higher_still(act: Act, high: [Throw], low: [Throw]) {
  require rules.reads_higher(act, high, low)
  claim every other: List<Throw> {
    if rules.reads_higher(act, other, high) { rules.reads_higher(act, other, low) }
  }
}
