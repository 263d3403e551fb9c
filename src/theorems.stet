// Why a throw for each slot, with no two landing together, makes a pattern that can be juggled.
import ./act { Act, Throw, Want }
import ./rules { are_allowed, delivers, duration, land_apart, lap_ticks, owner, slot_count, time }
import ./start { StartingClub }

spec fn fills_every_slot(act: Act, throws: [Throw]) -> Bool {
  throws.size == slot_count(act) and are_allowed(act, throws) and land_apart(throws)
}

pub proof fn every_slot_is_fed(act: Act, throws: [Throw]) {
  require fills_every_slot(act, throws)
  claim rules.feeds_every_slot(act, throws)
  prove every to in 0..throws.size {
    rules.clubs_received(act, throws, to) == if duration(act, to, throws[to]) > 0 { 1 } else { 0 }
  } by {
    slot_is_fed(act, throws, to)
  }
}

proof fn slot_is_fed(act: Act, throws: [Throw], to: Int) {
  require fills_every_slot(act, throws), 0 <= to < throws.size
  claim rules.clubs_received(act, throws, to)
    == if duration(act, to, throws[to]) > 0 { 1 } else { 0 }

  pigeonhole_in_range(throws, throw => throw.landing, 0, throws.size)
  if throws.find_where(throw => throw.landing == to) is some(source) {
    // An empty hand lands on itself, so no club can land there too.
    prove (duration(act, source, throws[source]) > 0) == (duration(act, to, throws[to]) > 0)
    prove every from in 0..throws.size {
      delivers(act, from, throws[from], to)
        == (from == source and duration(act, to, throws[to]) > 0)
    } by {
      delivers_to_landing(act, from, throws[from], to)
    }

    only_source_counts(act, throws, to, source, throws.size)
  }
}

proof fn only_source_counts(act: Act, throws: [Throw], to: Int, source: Int, end: Int) {
  require 0 <= source < throws.size, 0 <= end <= throws.size
  require every from in 0..throws.size {
    if delivers(act, from, throws[from], to) { from == source }
  }

  claim range_list(0, end).count(from => delivers(act, from, throws[from], to))
    == if source < end and delivers(act, source, throws[source], to) { 1 } else { 0 }

  if end > 0 { only_source_counts(act, throws, to, source, end - 1) }
}

// A juggler's slots are at different times within one lap, so only one solves a throw's congruence.
proof fn delivers_to_landing(act: Act, from: Int, throw: Throw, to: Int) {
  require throw.landing < slot_count(act), 0 <= to < slot_count(act)
  claim delivers(act, from, throw, to) == (throw.landing == to and duration(act, from, throw) > 0)

  whole_laps_vanish(time(act, throw.landing) - time(act, to), throw.laps, lap_ticks(act))
}

proof fn whole_laps_vanish(gap: Int, laps: Int, length: Int) {
  require -length < gap < length
  claim ((gap + laps * length).floor_mod(length) == 0) == (gap == 0)
}

// The average theorem: every slot's time is added once, as a landing, and taken away once.
pub proof fn durations_add_up(act: Act, throws: [Throw]) {
  require fills_every_slot(act, throws)
  claim rules.total_duration(act, throws) == rules.total_laps(throws) * lap_ticks(act)

  split_durations(act, throws)
  landings_cover_slots(act, throws)
}

proof fn split_durations(act: Act, throws: [Throw]) {
  claim rules.total_duration(act, throws)
    == throws.sum(throw => time(act, throw.landing))
      + rules.total_laps(throws) * lap_ticks(act)
      - range_list(0, throws.size).sum(slot => time(act, slot))

  if throws.size > 0 {
    earlier = throws[..throws.size - 1]
    split_durations(act, earlier)
    sum_same(
      range_list(0, earlier.size),
      slot => duration(act, slot, earlier[slot]),
      slot => duration(act, slot, throws[slot]),
    )
  }
}

proof fn landings_cover_slots(act: Act, throws: [Throw]) {
  require land_apart(throws), every throw in throws { throw.landing < throws.size }
  claim throws.sum(throw => time(act, throw.landing))
    == range_list(0, throws.size).sum(slot => time(act, slot))

  if throws.size == 0 { return }
  pigeonhole_in_range(throws, throw => throw.landing, 0, throws.size)
  prove any throw in throws { throw.landing == throws.size - 1 }
  if throws.find_where(throw => throw.landing == throws.size - 1) is some(at) {
    landings_cover_slots(act, throws.without(at))
  }
}

// The converse of the two theorems above: every completion is of the kind that the search tries.
pub proof fn completion_lands_apart(act: Act, throws: [Throw]) {
  require rules.is_completion(act, throws)
  claim land_apart(throws) and rules.total_laps(throws) == act.clubs

  prove every late in 0..throws.size {
    every early in 0..late { throws[early].landing != throws[late].landing }
  } by {
    pair_lands_apart(act, throws, early, late)
  }

  durations_add_up(act, throws)
}

proof fn pair_lands_apart(act: Act, throws: [Throw], early: Int, late: Int) {
  require rules.is_completion(act, throws), 0 <= early < late < throws.size
  claim throws[early].landing != throws[late].landing

  to = throws[late].landing
  delivers_to_landing(act, early, throws[early], to)
  delivers_to_landing(act, late, throws[late], to)
  both_count(act, throws, to, early, late, throws.size)
}

proof fn both_count(act: Act, throws: [Throw], to: Int, early: Int, late: Int, end: Int) {
  require 0 <= early < late < throws.size, 0 <= end <= throws.size
  claim range_list(0, end).count(from => delivers(act, from, throws[from], to))
    >= (if early < end and delivers(act, early, throws[early], to) { 1 } else { 0 })
      + (if late < end and delivers(act, late, throws[late], to) { 1 } else { 0 })

  if end > 0 { both_count(act, throws, to, early, late, end - 1) }
}

pub proof fn held_for_one_beat(act: Act, club: StartingClub, landing: Int, laps: Int) {
  require 0 <= landing < slot_count(act), rules.is_held_for(act, club, landing, laps)
  claim every slot in 0..slot_count(act) {
    every lap: Size {
      rules.is_held_for(act, club, slot, lap) == (slot == landing and lap == laps)
    }
  }
}

// A slot catches its first club after as many laps as the throw that feeds it takes.
pub proof fn held_until_first_catch(act: Act, throws: [Throw]) {
  require rules.is_completion(act, throws)
  claim every slot in 0..throws.size {
    every lap: Size {
      throws.count(each => each.landing == slot and lap < each.laps)
          + rules.clubs_caught(act, throws, slot, lap)
        == if duration(act, slot, throws[slot]) > 0 { 1 } else { 0 }
    }
  } by {
    caught_or_awaited(act, throws, slot, lap, throws.size)
  }
}

proof fn caught_or_awaited(act: Act, throws: [Throw], to: Int, lap: Int, end: Int) {
  require are_allowed(act, throws), throws.size == slot_count(act)
  require 0 <= to < throws.size, lap >= 0, 0 <= end <= throws.size
  claim throws[..end].count(each => each.landing == to and lap < each.laps)
      + range_list(0, end).count(from => rules.is_caught(act, from, throws[from], to, lap))
    == range_list(0, end).count(from => delivers(act, from, throws[from], to))

  if end > 0 {
    caught_or_awaited(act, throws, to, lap, end - 1)
    caught_after_laps(act, end - 1, throws[end - 1], to, lap)
  }
}

proof fn caught_after_laps(act: Act, from: Int, throw: Throw, to: Int, lap: Int) {
  require 0 <= from < slot_count(act), 0 <= to < slot_count(act), lap >= 0
  require rules.is_allowed(act, from, throw)
  claim (throw.landing == to and lap < throw.laps)
    == (delivers(act, from, throw, to) and lap < throw.laps)

  claim rules.is_caught(act, from, throw, to, lap)
    == (delivers(act, from, throw, to) and lap >= throw.laps)

  delivers_to_landing(act, from, throw, to)
}

spec fn passes_club(act: Act, throws: [Throw], slot: Int) -> Bool {
  0 <= slot < throws.size
    and duration(act, slot, throws[slot]) > 0
    and owner(act, slot) != owner(act, throws[slot].landing)
}

// With `together`, nobody in a troupe is left to juggle alone.
pub proof fn nobody_is_left_out(act: Act, throws: [Throw], juggler: Int) {
  require rules.is_wanted(act, throws), any demand in act.demands { demand.goal is :together }
  require act.jugglers.size > 1, 0 <= juggler < act.jugglers.size
  claim any slot in 0..throws.size {
    passes_club(act, throws, slot)
      and (owner(act, slot) == juggler or owner(act, throws[slot].landing) == juggler)
  }

  sides = range_list(0, act.jugglers.size).map(other => other == juggler)
  prove sides[juggler] and not sides[if juggler == 0 { 1 } else { 0 }]
  prove rules.is_split(act, sides) and rules.has_crossing(act, sides, throws)
}

// A coach who asks for a pass to someone gets a real pass, from that juggler to that catcher.
pub proof fn wanted_pass_is_thrown(act: Act, throws: [Throw], want: Want, catcher: Size) {
  require rules.is_wanted(act, throws), any demand in act.demands { demand.goal == :want(want) }
  require want.kind == :passes(catcher), want.fewest > 0
  claim any slot in 0..throws.size {
    passes_club(act, throws, slot)
      and owner(act, slot) == want.juggler
      and owner(act, throws[slot].landing) == catcher
  }
}
