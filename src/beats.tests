test "reads each spelling of a number" {
  expect parse(each("3.5", "3.500", "7/2", "14/4", "3+1/2", "03.5")).in_ticks(6) == 21
  expect parse("0").in_ticks(6) == 0
  expect parse("1000000").in_ticks(1_000_000) == 1_000_000_000_000
}

test "refuses what isn't a number, or is out of range" {
  expect parse(
    each("", "-1", "+1", ".5", "3.", "1/0", "1/", "1+2", "1.5/2", "1e3", "½")
  ) fails :malformed
  expect parse(each("1000000.5", "2000001/2", "99999999999999999999")) fails :too_large
  expect parse(each("1/1000001", "0.3333333", "0.00000000000000000001")) fails :too_fine
}

test "writes short decimals, and fractions for the rest" {
  expect [0, 120, 420, 6, 15, 40, 400].map(ticks => text(ticks, 120))
    == ["0", "1", "3.5", "0.05", "0.125", "1/3", "3+1/3"]
}

test "what's written reads back the same" (ticks: u16, ticks_per_beat: Count) {
  expect parse(text(ticks, ticks_per_beat)).in_ticks(ticks_per_beat) == ticks
}
