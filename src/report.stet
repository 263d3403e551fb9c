// Writes a completion for people to read.
import unicode
import ./act { Act, Hand, Throw }
import ./beats
import ./rules
import ./start { StartingClub }

// Returns a row for each juggler, in the notation of a sheet's `throws` line.
pub fn pattern(act: Act, throws: [Throw]) -> Text {
  proved require rules.is_completion(act, throws)

  var rows = List<List<Text>>()
  for index, juggler in act.jugglers {
    var row: List<Text> = [juggler.name]
    for beat in 0..act.period {
      slot = act.slot(index, beat)
      row.push(notation(act, slot, throws[slot]))
    }

    rows.push(row)
  }

  indented_table(rows, "  ")
}

fn notation(act: Act, slot: Size, throw: Throw) -> Text {
  duration = beats.text(act.duration(slot, throw), act.ticks_per_beat)
  catcher = act.juggler_of(throw.landing)
  if catcher == act.juggler_of(slot) { duration } else { "{duration}>{act.jugglers[catcher].name}" }
}

// Returns a card for each performer, with their starting clubs and what to do on each beat.
pub fn instructions(act: Act, throws: [Throw]) -> Text {
  proved require rules.is_completion(act, throws)

  clubs = start.clubs(act, throws)
  var sources = List.filled(throws.size, 0)
  for slot, throw in throws { sources[throw.landing] = act.juggler_of(slot) }

  var cards = ""
  for index, juggler in act.jugglers {
    count = clubs.count(club => club.juggler == index)
    cards.add("  {juggler.name} starts with {count.with_noun("club", "clubs")}\n")
    cards.add(holdings(act, clubs, index))
    cards.add("  and repeats\n{routine(act, throws, sources, index)}\n")
  }

  cards
}

// Everyone shares one count, which starts at 1.
fn count_at(act: Act, juggler: Size, beat: Size) -> Text {
  beats.text((beat + 1) * act.ticks_per_beat + act.jugglers[juggler].offset, act.ticks_per_beat)
}

fn holdings(act: Act, clubs: [StartingClub], juggler: Size) -> Text {
  var rows = List<List<Text>>()
  for hand in Hand.all {
    var held = List<Text>()
    for index, club in clubs {
      if club.juggler == juggler and act.jugglers[juggler].hand(club.beat) == hand {
        held.push("club {index + 1} for beat {count_at(act, juggler, club.beat)}")
      }
    }

    rows.push(["{hand.name} hand", if held.is_empty() { "nothing" } else { held.join(", ") }])
  }

  indented_table(rows, "    ")
}

// `sources` says which juggler feeds each slot.
fn routine(act: Act, throws: [Throw], sources: [Int], juggler: Size) -> Text {
  // An odd period takes two laps to come back to the same hand.
  length = if act.period % 2 == 0 { act.period } else { 2 * act.period }
  var rows: List<List<Text>> = [["beat", "hand", "club from", "throw"]]
  for beat in 0..length {
    slot = act.slot(juggler, beat % act.period)
    var row: List<Text> = [count_at(act, juggler, beat), act.jugglers[juggler].hand(beat).name]
    if act.duration(slot, throws[slot]) == 0 {
      row.append(["-", "empty hand"])
    } else {
      row.push(act.jugglers[sources[slot]].name)
      row.push(throw_in_words(act, slot, throws[slot], beat / act.period))
    }

    rows.push(row)
  }

  indented_table(rows, "    ")
}

fn throw_in_words(act: Act, slot: Size, throw: Throw, lap: Size) -> Text {
  duration = beats.text(act.duration(slot, throw), act.ticks_per_beat)
  catcher = act.jugglers[act.juggler_of(throw.landing)]
  hand = catcher.hand((lap + throw.laps) * act.period + act.beat_of(throw.landing)).name
  if act.juggler_of(throw.landing) == act.juggler_of(slot) {
    "self {duration} to your {hand} hand"
  } else {
    "pass {duration} to {catcher.name}'s {hand} hand"
  }
}

fn indented_table(rows: [List<Text>], indent: Str) -> Text {
  unicode.format_table(rows, []).lines().map(line => "{indent}{line}\n").join("")
}
