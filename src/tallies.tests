import ./sheet

// Returns how many passes the tallies ask of A, who has seven blanks and a partner with no demands.
fn fewest_passes(lines: Str) -> Int {
  limits = "selfs 2..4;passes 3..4;throws ? ? ? ? ? ? ?"
  act = sheet.parse("clubs 6;juggler A;{limits};{lines};juggler B;{limits}".replace(";", "\n"))
  open = choices.all(act)
  of_passes_by(act, open, 0, of_laps_and_durations(act, open, 0, [2, 3, 4])).bounds.low
}

test "a juggler has to pass just if they couldn't meet their lines alone" {
  // Alone, the 2s and the 4s come in pairs.
  threes = each(0..=7)
  expect fewest_passes("want {threes} selfs of 3") == if threes is 2 | 4 | 6 { 1 } else { 0 }
  expect fewest_passes("together") == 1
}
