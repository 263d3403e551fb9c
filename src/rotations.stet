// The other starts of a pattern, and which of them reads highest.
part proofs/rotations

import ./act { Act, Throw, Want, Wish }
import ./rules { are_alike, duration, is_rotation, later_slot, owner, slot_count }
import ./start
import ./theorems

// Returns the completion with everyone starting some beats later, or none if the coach's wishes
// don't allow that. Limits and demands are the same on every beat, so they always do.
pub fn started_later(act: Act, throws: [Throw], beats: Size) -> List<Throw>? {
  require throws.size == act.slot_count() and beats < act.period
  proved require rules.is_wanted(act, throws)
  claim every other: List<Throw> {
    (result == other) == (rules.is_wanted(act, other) and is_rotation(act, throws, beats, other))
  }

  step = act.slot(0, beats)
  moved = List.filled_by(throws.size, slot => moved_throw(throws, step, slot))
  proof moved_is_rotation(act, throws, beats, moved)
  proof rotation_is_unique(act, throws, beats, moved)
  for index, juggler in act.jugglers {
    invariant every slot in 0..moved.size {
      if owner(act, slot) < index { rules.keeps_wish(act, slot, moved[slot]) }
    }

    for beat, wish in juggler.wishes {
      invariant every slot in 0..moved.size {
        if is_read_by(act, slot, index, beat) { rules.keeps_wish(act, slot, moved[slot]) }
      }

      slot = act.slot(index, beat)
      proof slot_is_at(act, slot, index, beat)
      if not is_granted(act, wish, slot, moved[slot]) { return none }
    }
  }

  proof rotation_is_wanted(act, throws, beats, moved)
  moved
}

// The first `step` slots go to the end of the lap. So a throw from one of them is a lap later, and
// so is a landing on one.
fn moved_throw(throws: [Throw], step: Size, slot: Size) -> Throw {
  require slot < throws.size and step < throws.size
  claim is_moved(throws, step, slot, result)

  staying = throws.size - step
  (throw, laps_later) = if slot < staying {
    (throws[slot + step], 0)
  } else {
    (throws[slot - staying], 1)
  }

  if throw.landing >= step {
    Throw { landing: throw.landing - step, laps: throw.laps + laps_later }
  } else {
    Throw { landing: throw.landing + staying, laps: throw.laps + laps_later - 1 }
  }
}

fn is_granted(act: Act, wish: Wish, slot: Size, throw: Throw) -> Bool {
  claim if act.jugglers[owner(act, slot)].wishes.get(rules.beat(act, slot)) == wish {
    result == rules.keeps_wish(act, slot, throw)
  }

  if wish.duration is some(fixed) and act.duration(slot, throw) != fixed { return false }
  match wish.target {
    :anyone => true
    :any_partner => act.juggler_of(throw.landing) != act.juggler_of(slot)
    :only(catcher) => act.juggler_of(throw.landing) == catcher
  }
}

// Returns the completion's pattern from the start that reads highest, of those that the sheet
// allows.
pub fn highest(act: Act, throws: [Throw]) -> List<Throw> {
  proved require rules.is_wanted(act, throws)
  claim rules.is_wanted(act, result) and rules.is_same_pattern(act, throws, result)
  claim rules.is_highest_start(act, result)

  // However high another start reads, nothing that the coach wrote is moved for it, and the
  // performers start with just the clubs that she asked for.
  claim every slot, throw in result { rules.keeps_wish(act, slot, throw) }
  claim if start.clubs(act, result) returns held { held.size == act.clubs }

  proof unmoved(act, throws)
  var best = copy throws
  for beats in 1..act.period {
    invariant rules.is_wanted(act, best) and rules.is_same_pattern(act, throws, best)
    invariant every tried in 0..beats {
      every other: List<Throw> {
        if rules.is_wanted(act, other) and is_rotation(act, throws, tried, other) {
          not rules.reads_higher(act, other, best)
        }
      }
    }

    other = started_later(act, throws, beats) else continue
    if reads_higher(act, other, best) {
      proof higher_still(act, other, best)
      best = other
    }
  }

  prove every other: List<Throw> {
    if rules.is_same_pattern(act, best, other) { rules.is_same_pattern(act, throws, other) }
  } by {
    same_pattern_carries(act, throws, best, other)
  }

  proof theorems.completion_lands_apart(act, best)
  best
}

// This goes row by row, as a pattern is printed, and not in the order of the slots.
fn reads_higher(act: Act, a: [Throw], b: [Throw]) -> Bool {
  proved require fills_lap(act, a) and fills_lap(act, b)
  claim result == rules.reads_higher(act, a, b)

  for juggler in 0..act.jugglers.size {
    invariant every slot in 0..a.size {
      if owner(act, slot) < juggler { a[slot] == b[slot] }
    }

    for beat in 0..act.period {
      invariant every slot in 0..a.size {
        if is_read_by(act, slot, juggler, beat) { a[slot] == b[slot] }
      }

      slot = act.slot(juggler, beat)
      if a[slot] != b[slot] {
        return height(act, slot, a[slot]) > height(act, slot, b[slot])
      }
    }
  }

  false
}

// The longer throw wins, then a pass, and then the catcher who's first on the sheet.
fn height(act: Act, slot: Size, throw: Throw) -> (Int, Bool, Int) {
  claim result.0 == duration(act, slot, throw) and result.2 == -owner(act, throw.landing)
  claim result.1 == (owner(act, throw.landing) != owner(act, slot))

  catcher = act.juggler_of(throw.landing)
  (act.duration(slot, throw), catcher != act.juggler_of(slot), -catcher)
}
