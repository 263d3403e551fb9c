// Why a throw for each slot, with no two landing together, makes a pattern that can be juggled.
import ./act { Act, Throw }
import ./rules { are_allowed, delivers, duration, land_apart, lap, owner, slot_count, time }

spec fn fills_every_slot(act: Act, throws: [Throw]) -> Bool {
  throws.size == slot_count(act) and are_allowed(act, throws) and land_apart(throws)
}

pub proof fn every_slot_is_fed(act: Act, throws: [Throw]) {
  require fills_every_slot(act, throws)
  claim rules.feeds_every_slot(act, throws)
  prove every to in 0..throws.size {
    rules.clubs_received(act, throws, to) == if duration(act, to, throws[to]) > 0 { 1 } else { 0 }
  } by {
    slot_is_fed(act, throws, to)
  }
}

proof fn slot_is_fed(act: Act, throws: [Throw], to: Int) {
  require fills_every_slot(act, throws), 0 <= to < throws.size
  claim rules.clubs_received(act, throws, to)
    == if duration(act, to, throws[to]) > 0 { 1 } else { 0 }

  pigeonhole_in_range(throws, throw => throw.landing, 0, throws.size)
  if throws.find_where(throw => throw.landing == to) is some(source) {
    // An empty hand lands on itself, so no club can land there too.
    prove (duration(act, source, throws[source]) > 0) == (duration(act, to, throws[to]) > 0)
    prove every from in 0..throws.size {
      delivers(act, from, throws[from], to)
        == (from == source and duration(act, to, throws[to]) > 0)
    } by {
      delivers_to_landing(act, from, throws[from], to)
    }

    only_source_counts(act, throws, to, source, throws.size)
  }
}

proof fn only_source_counts(act: Act, throws: [Throw], to: Int, source: Int, end: Int) {
  require 0 <= source < throws.size, 0 <= end <= throws.size
  require every from in 0..throws.size {
    if delivers(act, from, throws[from], to) { from == source }
  }

  claim range_list(0, end).count(from => delivers(act, from, throws[from], to))
    == if source < end and delivers(act, source, throws[source], to) { 1 } else { 0 }

  if end > 0 { only_source_counts(act, throws, to, source, end - 1) }
}

// A juggler's slots are at different times within one lap, so only one solves a throw's congruence.
proof fn delivers_to_landing(act: Act, from: Int, throw: Throw, to: Int) {
  require throw.landing < slot_count(act), 0 <= to < slot_count(act)
  claim delivers(act, from, throw, to) == (throw.landing == to and duration(act, from, throw) > 0)

  whole_laps_vanish(time(act, throw.landing) - time(act, to), throw.laps, lap(act))
}

proof fn whole_laps_vanish(gap: Int, laps: Int, length: Int) {
  require -length < gap < length
  claim ((gap + laps * length).floor_mod(length) == 0) == (gap == 0)
}

// The average theorem: every slot's time is added once, as a landing, and taken away once.
pub proof fn durations_add_up(act: Act, throws: [Throw]) {
  require fills_every_slot(act, throws)
  claim rules.total_duration(act, throws) == rules.total_laps(throws) * lap(act)

  split_durations(act, throws)
  landings_cover_slots(act, throws)
}

proof fn split_durations(act: Act, throws: [Throw]) {
  claim rules.total_duration(act, throws)
    == throws.sum(throw => time(act, throw.landing))
      + rules.total_laps(throws) * lap(act)
      - range_list(0, throws.size).sum(slot => time(act, slot))

  if throws.size > 0 {
    earlier = throws[..throws.size - 1]
    split_durations(act, earlier)
    sum_same(
      range_list(0, earlier.size),
      slot => duration(act, slot, earlier[slot]),
      slot => duration(act, slot, throws[slot]),
    )
  }
}

proof fn landings_cover_slots(act: Act, throws: [Throw]) {
  require land_apart(throws), every throw in throws { throw.landing < throws.size }
  claim throws.sum(throw => time(act, throw.landing))
    == range_list(0, throws.size).sum(slot => time(act, slot))

  if throws.size == 0 { return }
  pigeonhole_in_range(throws, throw => throw.landing, 0, throws.size)
  prove any throw in throws { throw.landing == throws.size - 1 }
  if throws.find_where(throw => throw.landing == throws.size - 1) is some(at) {
    landings_cover_slots(act, throws.without(at))
  }
}
