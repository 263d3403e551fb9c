import ./model
import ./paper
import ./report
import ./search { Search }
import ./shorthand { act_of }

// Takes a sheet with `;` between its lines. Returns the highest start of each of its completions,
// with `;` between the rows.
fn highest_starts(text: Str) -> List<Text> {
  act = act_of(text)
  var search = Search.new(act), found = List<Text>()
  while search.next() is some(throws) {
    rows = report.pattern(act, highest(act, throws)).lines()
    found.push(rows.map(row => row.words().list()[1..].join(" ")).join(";"))
  }

  found
}

test "the longer throw comes first" {
  expect highest_starts("clubs 3;juggler A;max 5;throws ? ?") == ["3 3", "4 2", "4 2", "5 1", "5 1"]
}

test "a pass beats a self, and the earlier catcher beats a later one" {
  limits = "selfs 3;passes 3;throws ? ?"
  text = "clubs 9;juggler A;{limits};juggler B;{limits};juggler C;{limits};"
  expect highest_starts(text + "want 1 pass to B;want 1 pass;want 0 catches from A")
    .has("3 3;3>C 3;3>B 3")
  expect highest_starts(text + "want 1 pass to A;want 1 pass to B").has("3>C 3;3 3>C;3>A 3>B")
  expect not highest_starts(text).has("3>C 3>B;3>A 3>C;3>B 3>A")
}

test "the whole top row is read before the next" {
  limits = "selfs 2..4;partners;throws ? ? ?"
  starts = highest_starts("clubs 6;juggler A;max 5;partners;throws ? ? ?;juggler B;{limits}")
  expect starts.has("4 4 1;3 4 2") and starts.has("4 4 1;2 3 4")
}

test "a start that would move what the coach wrote isn't a choice" {
  expect highest_starts("clubs 3;juggler A;max 5;throws 1 ? ?") == ["1 4 4", "1 5 3"]
  expect highest_starts("clubs 2;juggler A;selfs 2..4;throws 0 ? ?") == ["0 3 3", "0 4 2"]

  limits = "selfs 3;passes 3"
  for throws in ["?s ?", "? ?p", "? ?>B", "3 3p"] {
    expect highest_starts(
      "clubs 6;juggler A;{limits};throws {throws};want 1 pass;juggler B;{limits};throws ? ?"
    ) == ["3 3>B;3 3>A"]
  }
}

test "a fixed throw may trade places with one that's just like it" {
  expect highest_starts("clubs 3;juggler A;selfs 1..4;throws ? 4 ?") == ["3 4 2", "4 4 1", "4 4 1"]
}

test "the highest start is the model's" (seed: u32) {
  act = each(model.small_act(seed), model.small_act_with_empty_hands(seed), model.open_act(seed))
  completions = model.completions(act)
  var search = Search.new(act)
  while search.next() is some(throws) {
    starts = model.starts_of(act, paper.read_pattern(act, report.pattern(act, throws)), completions)
    expect paper.read_pattern(act, report.pattern(act, highest(act, throws)))
      == model.highest_reading(act, starts)
  }
}
