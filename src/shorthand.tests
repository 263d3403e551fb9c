// Short ways for tests to write a sheet. They put `;` between its lines.
import ./act { Act }
import ./sheet

pub const narrow = "selfs 2..4;passes 3..4"

pub fn sheet_text(lines: Str) -> Text { lines.replace(";", "\n") }
pub fn act_of(lines: Str) -> Act { sheet.parse(sheet_text(lines)) }

pub fn blanks(period: Int) -> Text { "throws{" ?".repeat(period)}" }

// Returns the name that `troupe` gives a juggler.
pub fn name_of(juggler: Int) -> Text {
  ["Ann", "Ben", "Cy", "Di", "Ed", "Flo"].get(juggler).map(name => "{name}") else "J{juggler}"
}

// Takes the lines above the first juggler, and each juggler's part, which goes below their name.
pub fn troupe(heading: Str, parts: [Text]) -> Text {
  var lines = "{heading}"
  for juggler, part in parts { lines.add(";juggler {name_of(juggler)};{part}") }

  lines
}

// Returns the parts of jugglers who all have the same lines, and then only blanks.
pub fn alike(jugglers: Int, period: Int, lines: Str) -> List<Text> {
  List.filled(jugglers, "{lines};{blanks(period)}")
}

test "writes out a troupe" {
  expect sheet_text(troupe("clubs 6", alike(2, 3, "max 4")))
    == "clubs 6\njuggler Ann\nmax 4\nthrows ? ? ?\njuggler Ben\nmax 4\nthrows ? ? ?"
}
