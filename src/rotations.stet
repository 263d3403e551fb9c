// The other starts of a pattern, and which of them reads highest.
import ./act { Act, Throw, Wish }

// Returns the completion with everyone starting some beats later, or none if the coach's wishes
// don't allow that. Limits and demands are the same on every beat, so they always do.
pub fn started_later(act: Act, throws: [Throw], beats: Size) -> List<Throw>? {
  require throws.size == act.slot_count() and beats < act.period

  step = act.slot(0, beats)
  moved = List.filled_by(throws.size, slot => moved_throw(throws, step, slot))
  for index, juggler in act.jugglers {
    for beat, wish in juggler.wishes {
      slot = act.slot(index, beat)
      if not is_granted(act, wish, slot, moved[slot]) { return none }
    }
  }

  moved
}

// The first `step` slots go to the end of the lap. So a throw from one of them is a lap later, and
// so is a landing on one.
fn moved_throw(throws: [Throw], step: Size, slot: Size) -> Throw {
  staying = throws.size - step
  (throw, laps_later) = if slot < staying {
    (throws[slot + step], 0)
  } else {
    (throws[slot - staying], 1)
  }

  if throw.landing >= step {
    Throw { landing: throw.landing - step, laps: throw.laps + laps_later }
  } else {
    Throw { landing: throw.landing + staying, laps: throw.laps + laps_later - 1 }
  }
}

fn is_granted(act: Act, wish: Wish, slot: Size, throw: Throw) -> Bool {
  if wish.duration is some(fixed) and act.duration(slot, throw) != fixed { return false }
  match wish.target {
    :anyone => true
    :any_partner => act.juggler_of(throw.landing) != act.juggler_of(slot)
    :only(catcher) => act.juggler_of(throw.landing) == catcher
  }
}

// Returns the completion's pattern from the start that reads highest, of those that the sheet
// allows.
pub fn highest(act: Act, throws: [Throw]) -> List<Throw> {
  var best = copy throws
  for beats in 1..act.period {
    other = started_later(act, throws, beats) else continue
    if reads_higher(act, other, best) { best = other }
  }

  best
}

// This goes row by row, as a pattern is printed, and not in the order of the slots.
fn reads_higher(act: Act, a: [Throw], b: [Throw]) -> Bool {
  for juggler in 0..act.jugglers.size {
    for beat in 0..act.period {
      slot = act.slot(juggler, beat)
      if a[slot] != b[slot] {
        return height(act, slot, a[slot]) > height(act, slot, b[slot])
      }
    }
  }

  false
}

// The longer throw wins, then a pass, and then the catcher who's first on the sheet.
fn height(act: Act, slot: Size, throw: Throw) -> (Int, Bool, Int) {
  catcher = act.juggler_of(throw.landing)
  (act.duration(slot, throw), catcher != act.juggler_of(slot), -catcher)
}
