// The rules of NOTES.md, for proofs. They call none of the program's own functions.
import ./act { Act, Span, Throw, Want }
import ./start { StartingClub }

pub spec fn slot_count(act: Act) -> Int { act.period * act.jugglers.size }
pub spec fn lap_ticks(act: Act) -> Int { act.period * act.ticks_per_beat }
pub spec fn owner(act: Act, slot: Int) -> Int { slot.floor_mod(act.jugglers.size) }
pub spec fn beat(act: Act, slot: Int) -> Int { slot.floor_div(act.jugglers.size) }

pub spec fn time(act: Act, slot: Int) -> Int {
  beat(act, slot) * act.ticks_per_beat + act.jugglers[owner(act, slot)].offset
}

pub spec fn duration(act: Act, slot: Int, throw: Throw) -> Int {
  time(act, throw.landing) + throw.laps * lap_ticks(act) - time(act, slot)
}

// The throw has the duration and the catcher that the coach wrote, where she wrote them.
pub spec fn keeps_wish(act: Act, slot: Int, throw: Throw) -> Bool {
  wish = act.jugglers[owner(act, slot)].wishes.get(beat(act, slot)) else return false
  if wish.duration is some(fixed) and duration(act, slot, throw) != fixed { return false }
  match wish.target {
    :anyone => true
    :any_partner => owner(act, throw.landing) != owner(act, slot)
    :only(catcher) => owner(act, throw.landing) == catcher
  }
}

spec fn is_inside(span: Span, ticks: Int) -> Bool {
  (if span.low is some(low) { low <= ticks }) and (if span.high is some(high) { ticks <= high })
}

pub spec fn keeps_limits(act: Act, slot: Int, throw: Throw) -> Bool {
  ticks = duration(act, slot, throw)
  catcher = owner(act, throw.landing)
  limits = act.jugglers[owner(act, slot)].limits
  if limits.max is some(highest) and ticks > highest { return false }
  if catcher == owner(act, slot) { return is_inside(limits.selfs, ticks) }
  is_inside(limits.passes, ticks)
    and is_inside(act.jugglers[catcher].limits.catches, ticks)
    and (if limits.partners is some(partners) {
      any partner in partners { partner == catcher }
    })
}

// No club goes back in time, or gets to another juggler in no time.
pub spec fn takes_time(act: Act, slot: Int, throw: Throw) -> Bool {
  duration(act, slot, throw) > 0
    or (throw.landing == slot and throw.laps == 0 and may_be_empty(act, slot))
}

// A hand is only left empty where the coach wrote a 0, or began the juggler's selfs at 0.
pub spec fn may_be_empty(act: Act, slot: Int) -> Bool {
  juggler = act.jugglers[owner(act, slot)]
  wish = juggler.wishes.get(beat(act, slot)) else return false
  wish.duration == 0 or juggler.limits.selfs.low == 0
}

// The coach wrote a 0 here, and it stays with its juggler. That isn't a throw, so it has no limits.
pub spec fn is_fixed_empty_hand(act: Act, slot: Int, throw: Throw) -> Bool {
  wish = act.jugglers[owner(act, slot)].wishes.get(beat(act, slot)) else return false
  wish.duration == 0 and throw.landing == slot and throw.laps == 0
}

pub spec fn is_allowed(act: Act, slot: Int, throw: Throw) -> Bool {
  throw.landing < slot_count(act)
    and takes_time(act, slot, throw)
    and keeps_wish(act, slot, throw)
    and (is_fixed_empty_hand(act, slot, throw) or keeps_limits(act, slot, throw))
}

// The club that's thrown in one slot is next thrown in another: it goes to that slot's juggler, and
// comes due on that slot's beat. This goes by the duration and the catcher, as a performer would.
pub spec fn delivers(act: Act, from: Int, throw: Throw, to: Int) -> Bool {
  ticks = duration(act, from, throw)
  ticks > 0
    and owner(act, throw.landing) == owner(act, to)
    and (time(act, from) + ticks - time(act, to)).floor_mod(lap_ticks(act)) == 0
}

pub spec fn clubs_received(act: Act, throws: [Throw], to: Int) -> Int {
  range_list(0, throws.size).count(from => delivers(act, from, throws[from], to))
}

// Every throwing slot receives exactly one club, and an empty hand receives none.
pub spec fn feeds_every_slot(act: Act, throws: [Throw]) -> Bool {
  every slot in 0..throws.size {
    clubs_received(act, throws, slot) == if duration(act, slot, throws[slot]) > 0 { 1 } else { 0 }
  }
}

// Each club is in use for the whole of every lap, so this is the number of clubs times a lap.
pub spec fn total_duration(act: Act, throws: [Throw]) -> Int {
  range_list(0, throws.size).sum(slot => duration(act, slot, throws[slot]))
}

pub spec fn are_allowed(act: Act, throws: [Throw]) -> Bool {
  every slot in 0..throws.size { is_allowed(act, slot, throws[slot]) }
}

// Rules 1 to 4, which say what a completion is.
pub spec fn is_completion(act: Act, throws: [Throw]) -> Bool {
  throws.size == slot_count(act)
    and are_allowed(act, throws)
    and feeds_every_slot(act, throws)
    and total_duration(act, throws) == act.clubs * lap_ticks(act)
}

// The throw is one of those that a `want` line is about. An empty hand never is.
pub spec fn is_counted(act: Act, want: Want, slot: Int, throw: Throw) -> Bool {
  (thrower, catcher) = (owner(act, slot), owner(act, throw.landing))
  ticks = duration(act, slot, throw)
  ticks > 0 and is_inside(want.durations, ticks) and match want.kind {
    :selfs => thrower == want.juggler and catcher == thrower
    :passes(to) => thrower == want.juggler and catcher != thrower and (to is none or to == catcher)
    :throws => thrower == want.juggler
    :catches(from) =>
      catcher == want.juggler and catcher != thrower and (from is none or from == thrower)
  }
}

pub spec fn meets_want(act: Act, want: Want, throws: [Throw]) -> Bool {
  count = range_list(0, throws.size).count(slot => is_counted(act, want, slot, throws[slot]))
  want.fewest <= count and if want.most is some(most) { count <= most }
}

// This puts each juggler on one of two sides, and neither is empty.
pub spec fn is_split(act: Act, sides: [Bool]) -> Bool {
  sides.size == act.jugglers.size and sides.has(true) and sides.has(false)
}

pub spec fn has_crossing(act: Act, sides: [Bool], throws: [Throw]) -> Bool {
  any slot in 0..throws.size {
    sides.get(owner(act, slot)) != sides.get(owner(act, throws[slot].landing))
  }
}

// However the jugglers are split in two, some pass links the sides.
pub spec fn is_one_group(act: Act, throws: [Throw]) -> Bool {
  every sides: List<Bool> {
    if is_split(act, sides) { has_crossing(act, sides, throws) }
  }
}

pub spec fn meets_demands(act: Act, throws: [Throw]) -> Bool {
  every demand in act.demands {
    match demand.goal {
      :want(want) => meets_want(act, want, throws)
      :together => is_one_group(act, throws)
    }
  }
}

// These are the completions that the coach is shown.
pub spec fn is_wanted(act: Act, throws: [Throw]) -> Bool {
  is_completion(act, throws) and meets_demands(act, throws)
}

// The same juggler's slot, some beats later in the repeating pattern.
pub spec fn later_slot(act: Act, slot: Int, beats: Int) -> Int {
  (slot + beats * act.jugglers.size).floor_mod(slot_count(act))
}

// The throws, each from its own slot, have the same duration and the same catcher.
pub spec fn are_alike(act: Act, slot: Int, throw: Throw, other_slot: Int, other: Throw) -> Bool {
  duration(act, slot, throw) == duration(act, other_slot, other)
    and owner(act, throw.landing) == owner(act, other.landing)
}

// The first pattern becomes the second when everyone starts this many beats later.
pub spec fn is_rotation(act: Act, first: [Throw], beats: Int, second: [Throw]) -> Bool {
  first.size == slot_count(act) and second.size == first.size and every slot in 0..second.size {
    later = later_slot(act, slot, beats)
    are_alike(act, slot, second[slot], later, first[later])
  }
}

pub spec fn is_same_pattern(act: Act, first: [Throw], second: [Throw]) -> Bool {
  any beats in 0..act.period { is_rotation(act, first, beats, second) }
}

pub spec fn times_shown(act: Act, shown: [List<Throw>], throws: [Throw]) -> Int {
  shown.count(each => is_same_pattern(act, throws, each))
}

// The longer throw wins. Then a pass beats a self, and an earlier catcher beats a later one.
pub spec fn wins(act: Act, slot: Int, a: Throw, b: Throw) -> Bool {
  (thrower, catcher, other) = (owner(act, slot), owner(act, a.landing), owner(act, b.landing))
  duration(act, slot, a) > duration(act, slot, b)
    or (duration(act, slot, a) == duration(act, slot, b)
      and catcher != thrower
      and (other == thrower or catcher < other))
}

// Rows are read left to right, from the top one down.
pub spec fn is_read_before(act: Act, slot: Int, other: Int) -> Bool {
  owner(act, slot) < owner(act, other)
    or (owner(act, slot) == owner(act, other) and beat(act, slot) < beat(act, other))
}

pub spec fn reads_higher(act: Act, a: [Throw], b: [Throw]) -> Bool {
  a.size == b.size and any slot in 0..a.size {
    wins(act, slot, a[slot], b[slot]) and every earlier in 0..a.size {
      if is_read_before(act, earlier, slot) { a[earlier] == b[earlier] }
    }
  }
}

// No other start that the sheet allows reads higher.
pub spec fn is_highest_start(act: Act, throws: [Throw]) -> Bool {
  every other: List<Throw> {
    if is_wanted(act, other) and is_same_pattern(act, throws, other) {
      not reads_higher(act, other, throws)
    }
  }
}

// Each wanted completion has been shown exactly once. With `--distinct`, each of their patterns
// has, from its highest start.
pub spec fn is_whole_list(act: Act, is_distinct: Bool, shown: [List<Throw>]) -> Bool {
  (every throws in shown { is_wanted(act, throws) })
    and if is_distinct {
      (every throws in shown { is_highest_start(act, throws) }) and every throws: List<Throw> {
        if is_wanted(act, throws) { times_shown(act, shown, throws) == 1 }
      }
    } else {
      shown.all_distinct(throws => throws)
        and every throws: List<Throw> { shown.has(throws) == is_wanted(act, throws) }
    }
}

// Nothing is thrown before lap 0, so a club can only be caught if it was thrown then or later.
pub spec fn is_caught(act: Act, from: Int, throw: Throw, to: Int, lap: Int) -> Bool {
  delivers(act, from, throw, to)
    and time(act, from) + duration(act, from, throw) <= time(act, to) + lap * lap_ticks(act)
}

pub spec fn clubs_caught(act: Act, throws: [Throw], to: Int, lap: Int) -> Int {
  range_list(0, throws.size).count(from => is_caught(act, from, throws[from], to, lap))
}

pub spec fn is_held_for(act: Act, club: StartingClub, slot: Int, lap: Int) -> Bool {
  club.juggler == owner(act, slot) and club.beat == lap * act.period + beat(act, slot)
}

// On every beat from the first on, a juggler who throws has exactly one club for it, which they
// either started with or caught, and a juggler with an empty hand has none.
pub spec fn never_lacks_or_spares(act: Act, throws: [Throw], held: [StartingClub]) -> Bool {
  every slot in 0..throws.size {
    every lap: Size {
      held.count(club => is_held_for(act, club, slot, lap)) + clubs_caught(act, throws, slot, lap)
        == if duration(act, slot, throws[slot]) > 0 { 1 } else { 0 }
    }
  }
}

pub spec fn land_apart(throws: [Throw]) -> Bool { throws.all_distinct(throw => throw.landing) }
pub spec fn total_laps(throws: [Throw]) -> Int { throws.sum(throw => throw.laps) }
