// Small acts, and a slow way to complete them that's written from the spec's words alone.
import random
import ./act { Act, Demand, Goal, Hand, Juggler, Kind, Limits, Span, Target, Ticks, Want, Wish }

// A throw as a performer knows it.
pub data Toss { catcher: Int, duration: Int }

// These are easy to confuse with each other, and with the `p` and `s` of a throw.
const names = ["Ann", "Anna", "p", "s", "Zoë", "ann"]

// Returns an act of up to six slots, with any mix of offsets, wishes and limits.
pub fn small_act(seed: u32) -> Act {
  var rng = random.new(seed)
  count = rng.between(1, 3)
  period = rng.between(1, min(6 / count, 4))
  ticks = rng.between(1, 3)
  var jugglers = List<Juggler>()
  for index in 0..count {
    limits = Limits {
      max: maybe_ticks(edit rng, 0.5, 2 * ticks, 6 * ticks),
      selfs: some_span(edit rng, ticks),
      passes: some_span(edit rng, ticks),
      catches: some_span(edit rng, ticks),
      partners: if rng.chance(0.3) { some_partners(edit rng, count) } else { none },
    }

    var wishes = List<Wish>()
    for _ in 0..period {
      target: Target = match rng.below(8) {
        0 => :any_partner
        1 => :only(rng.below(count))
        else => :anyone
      }

      wishes.push(Wish { duration: maybe_ticks(edit rng, 0.2, 0, 4 * ticks), target })
    }

    first_hand = Hand.all[rng.below(2)]
    jugglers.push(Juggler {
      name: names[index],
      offset: rng.below(ticks),
      first_hand,
      limits,
      wishes,
    })
  }

  Act { clubs: rng.between(1, min(3 * count, 5)), ticks_per_beat: ticks, period, jugglers }
}

// On a sheet, a fixed duration with nothing after it is a self, so it can't go to just anyone.
pub fn small_sheet_act(seed: u32) -> Act {
  act = small_act(seed)
  var jugglers = copy act.jugglers
  for index, edit juggler in jugglers {
    for edit wish in juggler.wishes {
      if wish.duration is not none and wish.target is :anyone { wish.target = :only(index) }
    }
  }

  Act { ..act, jugglers }
}

// `small_act` seldom fixes an empty hand. Here one or two slots have one, and their jugglers' selfs
// usually start above 0.
pub fn small_act_with_empty_hands(seed: u32) -> Act {
  act = small_act(seed)
  var rng = random.new(~seed), jugglers = copy act.jugglers
  for _ in 0..rng.between(1, 2) {
    index = rng.below(jugglers.size)
    edit juggler = jugglers[index]
    juggler.wishes[rng.below(act.period)] = Wish { duration: 0, target: :only(index) }
    juggler.limits.selfs.low = rng.between(0, 2 * act.ticks_per_beat)
  }

  Act { ..act, jugglers }
}

// Most small acts have too few completions for demands to choose among. This has up to six slots
// too, with few limits or none, and so dozens or hundreds of completions.
pub fn open_act(seed: u32) -> Act {
  var rng = random.new(seed), jugglers = List<Juggler>()
  count = rng.between(1, 5)
  period = min(6 / count, 4)
  ticks = rng.between(1, 2)
  for index in 0..count {
    limits = Limits {
      max: maybe_ticks(edit rng, 0.5, 2 * ticks, 4 * ticks),
      selfs: Span { low: maybe_ticks(edit rng, 0.3, 0, 0) },
    }

    wishes = List.filled(period, Wish {})
    jugglers.push(Juggler { name: names[index], offset: rng.below(ticks), limits, wishes })
  }

  Act { clubs: count + rng.below(2), ticks_per_beat: ticks, period, jugglers }
}

// Gives the act some demands, in an order that a sheet can have, on lines 101, 102 and so on. Most
// are drawn around the pattern, if there is one, so that they can often be met.
pub fn with_demands(act: Act, pattern: [Toss], seed: u32) -> Act {
  var rng = random.new(seed), goals = List<Goal>()
  for juggler in 0..act.jugglers.size {
    for _ in 0..rng.below(4) {
      goals.push(:want(some_want(edit rng, act, pattern, juggler)))
    }
  }

  if rng.chance(0.4) { goals.insert(rng.between(0, goals.size), :together) }
  Act {
    ..act,
    demands: List.filled_by(goals.size, at => Demand { line: 101 + at, goal: goals[at] }),
  }
}

// The same, around any one of the act's completions.
pub fn with_any_demands(act: Act, seed: u32) -> Act {
  var rng = random.new(~seed)
  with_demands(act, rng.choice(completions(act)) else [], seed)
}

fn some_want(edit rng: random.Rng, act: Act, pattern: [Toss], juggler: Size) -> Want {
  drawn = rng.below(act.jugglers.size)
  other: Size? = if drawn != juggler and rng.chance(0.6) { drawn } else { none }
  kinds: List<Kind> = [:selfs, :passes(other), :throws, :catches(other)]
  kind = kinds[rng.below(kinds.size)]
  low = maybe_ticks(edit rng, 0.4, 0, 4 * act.ticks_per_beat)
  high = maybe_ticks(edit rng, 0.4, low else 0, 5 * act.ticks_per_beat)
  want = Want { juggler, fewest: 0, most: none, kind, durations: Span { low, high } }
  count = if rng.chance(0.85) { tally(act, want, pattern) } else { rng.between(0, act.period + 1) }
  match rng.below(5) {
    0 => Want { ..want, fewest: count }
    1 => Want { ..want, most: count }
    2 => Want { ..want, fewest: count, most: count + 1 }
    else => Want { ..want, fewest: count, most: count }
  }
}

fn maybe_ticks(edit rng: random.Rng, chance: F64, low: Int, high: Int) -> Ticks? {
  if rng.chance(chance) { rng.between(low, high) } else { none }
}

fn some_partners(edit rng: random.Rng, count: Int) -> List<Size> {
  rng.sample(List.filled_by(count, index => Size(index)), rng.between(0, count))
}

fn some_span(edit rng: random.Rng, ticks: Int) -> Span {
  low = maybe_ticks(edit rng, 0.3, 0, 2 * ticks)
  Span { low, high: maybe_ticks(edit rng, 0.3, 2 * ticks, 5 * ticks) }
}

// Sorts completions as NOTES.md says: beat by beat, by how near each blank is to the average that's
// still needed, and then the shorter throw, a self, and the catcher who's first on the sheet.
pub fn in_promised_order(act: Act, patterns: List<List<Toss>>) -> List<List<Toss>> {
  count = act.jugglers.size
  patterns.sorted_by(tosses => List.filled_by(tosses.size, slot => {
    blanks = List
      .filled_by(tosses.size - slot, step => slot + step)
      .filter(later => act.jugglers[later % count].wishes[later / count].duration is none)

    // This is the distance from the average times the number of blanks, which keeps it exact.
    toss = tosses[slot]
    distance = blanks.sum(blank => toss.duration - tosses[blank].duration).abs()
    (distance, toss.duration, toss.catcher != slot % count, toss.catcher)
  }))
}

// Crosses out the repeats from an act's completions, and writes the rest as a juggler would.
pub fn patterns(act: Act, listed: [List<Toss>]) -> List<List<Toss>> {
  var found = List<List<Toss>>(), crossed_out = Set<List<Toss>>()
  for tosses in listed {
    if crossed_out.has(tosses) { continue }
    starts = starts_of(act, tosses, listed)
    crossed_out.extend(starts)
    found.push(highest_reading(act, starts))
  }

  found
}

// Returns the completions that become this one when everyone starts some whole beats later.
pub fn starts_of(act: Act, tosses: [Toss], among: [List<Toss>]) -> List<List<Toss>> {
  count = act.jugglers.size
  List
    .filled_by(act.period, beats => tosses[beats * count..] + tosses[..beats * count])
    .filter(start => among.has(start))
}

// Reads the rows from the top down. The longer throw wins, then a pass, then the earlier catcher.
pub fn highest_reading(act: Act, starts: List<List<Toss>>) -> List<Toss> {
  count = act.jugglers.size
  starts.sorted_by(tosses => List.filled_by(tosses.size, place => {
    (row, column) = (place / act.period, place % act.period)
    toss = tosses[column * count + row]
    (-toss.duration, toss.catcher == row, toss.catcher)
  }))[0]
}

// Tries every duration and catcher in every slot. A completion lists its tosses beat by beat.
pub fn completions(act: Act) -> List<List<Toss>> {
  // With the fixed throws first, a large act that has few blanks is quick too.
  count = act.jugglers.size
  slots = List
    .filled_by(count * act.period, slot => Int(slot))
    .sorted_by(slot => act.jugglers[slot % count].wishes[slot / count].duration is none)

  var tosses = List.filled(slots.size, Toss { catcher: 0, duration: 0 })
  var found = List<List<Toss>>(), arrivals = List<(Int, Int)>()
  total = act.clubs * act.period * act.ticks_per_beat
  fill(act, slots, total, edit tosses, edit arrivals, edit found)
  found.filter(pattern => act.demands.all(demand => meets(act, demand.goal, pattern)))
}

pub fn meets(act: Act, goal: Goal, pattern: [Toss]) -> Bool {
  match goal {
    :want(want) => is_inside(Span { low: want.fewest, high: want.most }, tally(act, want, pattern))
    :together => reached_from_first(act, pattern).size == act.jugglers.size
  }
}

fn reached_from_first(act: Act, pattern: [Toss]) -> List<Int> {
  var reached: List<Int> = [0]
  for _ in act.jugglers {
    for slot, toss in pattern {
      ends = [slot % act.jugglers.size, toss.catcher]
      if ends.any(end => reached.has(end)) {
        for end in ends { reached.push_unique(end) }
      }
    }
  }

  reached
}

fn tally(act: Act, want: Want, pattern: [Toss]) -> Int {
  var count = 0
  for slot, toss in pattern {
    if toss.duration == 0 or not is_inside(want.durations, toss.duration) { continue }
    thrower = slot % act.jugglers.size
    (is_from_them, is_to_them) = (thrower == want.juggler, toss.catcher == want.juggler)
    is_such = match want.kind {
      :selfs => is_from_them and is_to_them
      :passes(none) => is_from_them and not is_to_them
      :passes(some(other)) => is_from_them and toss.catcher == other
      :throws => is_from_them
      :catches(none) => is_to_them and not is_from_them
      :catches(some(other)) => is_to_them and thrower == other
    }

    if is_such { count += 1 }
  }

  count
}

fn fill(
  act: Act,
  slots_left: [Int],
  total_left: Int,
  edit tosses: List<Toss>,
  edit arrivals: List<(Int, Int)>,
  edit found: List<List<Toss>>,
) {
  slot = slots_left.first() else {
    if total_left == 0 { found.push(tosses) }
    return
  }

  thrower = slot % act.jugglers.size
  beat = slot / act.jugglers.size
  thrown_at = act.jugglers[thrower].offset + beat * act.ticks_per_beat
  for duration in 0..=total_left {
    for catcher, juggler in act.jugglers {
      since_first_beat = thrown_at + duration - juggler.offset
      if since_first_beat % act.ticks_per_beat != 0 { continue }
      arrival = (Int(catcher), since_first_beat / act.ticks_per_beat % act.period)
      toss = Toss { catcher, duration }
      if arrivals.has(arrival) or not is_acceptable(act, thrower, beat, toss) { continue }
      tosses[slot] = toss
      arrivals.push(arrival)
      fill(act, slots_left[1..], total_left - duration, edit tosses, edit arrivals, edit found)
      _ = arrivals.pop()
    }
  }
}

// Returns the slot that each toss from this one would land on, or none for an empty hand. In a
// small act, longer tosses than these land nowhere new.
pub fn landings_from(act: Act, slot: Int) -> List<Int?> {
  count = act.jugglers.size
  (thrower, beat) = (slot % count, slot / count)
  thrown_at = act.jugglers[thrower].offset + beat * act.ticks_per_beat
  var landings = List<Int?>()
  for duration in 0..=10 * act.ticks_per_beat {
    for catcher, juggler in act.jugglers {
      since_first_beat = thrown_at + duration - juggler.offset
      if since_first_beat % act.ticks_per_beat != 0 { continue }
      if not is_acceptable(act, thrower, beat, Toss { catcher, duration }) { continue }
      landing = since_first_beat / act.ticks_per_beat % act.period * count + catcher
      landings.push_unique(if duration > 0 { landing } else { none })
    }
  }

  landings
}

fn is_acceptable(act: Act, thrower: Int, beat: Int, toss: Toss) -> Bool {
  wish = act.jugglers[thrower].wishes[beat]
  limits = act.jugglers[thrower].limits
  if wish.duration is some(fixed) and fixed != toss.duration { return false }
  if wish.target is :only(catcher) and catcher != toss.catcher { return false }
  if wish.target is :any_partner and toss.catcher == thrower { return false }
  if toss.duration == 0 {
    return toss.catcher == thrower and (wish.duration == 0 or limits.selfs.low == 0)
  }

  if limits.max is some(highest) and toss.duration > highest { return false }
  if toss.catcher == thrower { return is_inside(limits.selfs, toss.duration) }
  if limits.partners is some(partners) and not partners.has(toss.catcher) { return false }
  is_inside(limits.passes, toss.duration)
    and is_inside(act.jugglers[toss.catcher].limits.catches, toss.duration)
}

fn is_inside(span: Span, duration: Int) -> Bool {
  (span.low else duration) <= duration <= (span.high else duration)
}
