// Writes a completion for people to read.
import unicode
import ./act { Act, Throw }
import ./beats

// Returns a row for each juggler, in the notation of a sheet's `throws` line.
pub fn pattern(act: Act, throws: [Throw]) -> Text {
  var rows = List<List<Text>>()
  for index, juggler in act.jugglers {
    var row: List<Text> = [juggler.name]
    for beat in 0..act.period {
      slot = act.slot(index, beat)
      row.push(notation(act, slot, throws[slot]))
    }

    rows.push(row)
  }

  indented_table(rows)
}

fn notation(act: Act, slot: Size, throw: Throw) -> Text {
  duration = beats.text(act.duration(slot, throw), act.ticks_per_beat)
  catcher = act.juggler_of(throw.landing)
  if catcher == act.juggler_of(slot) { duration } else { "{duration}>{act.jugglers[catcher].name}" }
}

fn indented_table(rows: [List<Text>]) -> Text {
  unicode.format_table(rows, []).lines().map(line => "  {line}\n").join("")
}
