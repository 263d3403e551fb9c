import ./model
import ./shorthand { act_of, alike, troupe }

// Takes a sheet with `;` between its lines.
fn reason(text: Str) -> Text {
  act = act_of(text)
  expect model.completions(act).is_empty()
  explain(act)
}

test "names a slot in which no throw fits" {
  expect reason("clubs 3;juggler A;max 4;throws ? 5")
    == "A's throw 2 is fixed, but the limits don't allow it"
  expect reason("clubs 3;juggler A;throws ?p;juggler B;catches 1.2..1.8;throws ?")
    == "the limits leave nothing for A's throw 1"
  expect reason("clubs 3;juggler A;throws 0>B;juggler B;throws ?")
    == "A's throw 1 is a 0, which is an empty hand and can't be passed"
  expect reason("clubs 3;juggler A;throws 3p;juggler B;offset 0.5;throws ?")
    == "A's throw 1 doesn't land on a partner's beat"
  expect reason("clubs 3;juggler A;throws 2.5")
    == "A's throw 1 misses A's beats: it has to last a whole number of beats"
  expect reason("clubs 3;juggler A;throws ?;juggler B;offset 1/3;throws 2.67>A")
    == "B's throw 1 misses A's beats: it has to last a whole number of beats plus 2/3"
}

test "says when the landings can't be shared out" {
  expect reason("clubs 3;juggler A;throws 4 3 ?")
    == "A's throw 1 and A's throw 2 would both land on A's throw 2"
  expect reason("clubs 3;juggler A;throws ?>B ?>B;juggler B;throws ?s ?")
    == "however the blanks are filled, two throws land in the same slot"
  expect reason("clubs 6;juggler A;throws ?p ?p;juggler B;throws ?s ?s")
    == "no throw can bring a club for A's throw 1"
}

test "says when a throw would land on an empty hand" {
  expect reason("clubs 3;juggler Ann;throws 2 ? 0")
    == "Ann's throw 1 would land on Ann's throw 3, which is an empty hand"
  expect reason("clubs 3;juggler A;throws 0 ? 1")
    == "A's throw 3 would land on A's throw 1, which is an empty hand"
  expect reason("clubs 3;juggler A;throws 3>B;juggler B;throws 0")
    == "A's throw 1 would land on B's throw 1, which is an empty hand"
  expect reason("clubs 3;juggler A;selfs 0;throws ?s;juggler B;throws 3>A")
    == "B's throw 1 would land on A's throw 1, which is an empty hand"
}

test "doesn't call a slot an empty hand if a club could be thrown there" {
  expect reason("clubs 3;juggler A;{each("throws 3", "selfs 0..3;throws ?s")};juggler B;throws 3>A")
    == "A's throw 1 and B's throw 1 would both land on A's throw 1"
}

test "says when the number of clubs is the trouble" {
  pair = "juggler A;selfs 3;passes 4;throws ?;juggler B;selfs 3;passes 4;throws ?"
  expect reason("clubs 2;{pair}") == "these throws and limits need at least 6 clubs, not 2"
  expect reason("clubs 9;{pair}") == "these throws and limits keep up at most 8 clubs, not 9"
  expect reason("clubs 7;{pair}")
    == "these throws and limits work with fewer clubs and with more, but not with 7"
}

test "doesn't suggest fewer clubs when only empty hands would do" {
  pair = "juggler A;selfs 0;passes 3;throws ?;juggler B;selfs 0;passes 3;throws ?"
  expect reason("clubs 5;{pair}") == "these throws and limits work with more clubs, but not with 5"
}

test "doesn't blame the limits for a fixed empty hand" {
  expect reason("clubs 1;juggler A;selfs 2..4;throws ? ? 0")
    == "these throws and limits need at least 2 clubs, not 1"
  expect reason("clubs 3;juggler A;selfs 2..4;throws ? ? 0")
    == "these throws and limits keep up at most 2 clubs, not 3"
  expect reason("clubs 2;juggler A;selfs 2..5;throws 5 0 1")
    == "A's throw 3 is fixed, but the limits don't allow it"
  expect reason(
    "clubs 3;juggler A;selfs 2..4;passes 3;throws {each("0p", "0>B")};juggler B;throws ?"
  ) == "A's throw 1 is a 0, which is an empty hand and can't be passed"
}

// Returns the numbers of clubs in a range for which the act has a completion.
fn workable(act: Act, from: Int, to: Int) -> List<Int> {
  List
    .filled_by(max(to - from + 1, 0), step => from + step)
    .filter(clubs => not model.completions(Act { ..act, clubs }).is_empty())
}

// In these tests, the gaps between the numbers that work are far smaller than 20.
fn works_with_more(act: Act) -> Bool {
  for clubs in act.clubs + 1..=act.clubs + 20 {
    if not model.completions(Act { ..act, clubs }).is_empty() { return true }
  }

  false
}

// Whatever the reason says about other numbers of clubs has to be true.
fn check_reason(act: Act) {
  if not model.completions(act).is_empty() { return }
  text = explain(act)
  words = text.replace(",", "")
  match words.words().list() {
    [_, _, _, _, "need", "at", "least", count, ..] => {
      fewest = count.to_int() else panic("not a count")
      expect workable(act, 1, fewest) == [fewest]
    }
    [_, _, _, _, "keep", "up", "at", "most", count, ..] => {
      most = count.to_int() else panic("not a count")
      expect workable(act, max(most, 1), act.clubs + 1) == if most > 0 { [most] } else { [] }
    }
    [_, _, _, _, "work", "with", ..] => {
      if text.contains("fewer") { expect not workable(act, 1, act.clubs - 1).is_empty() }
      if text.contains("more") { expect works_with_more(act) }
    }
    // The other reasons don't depend on the number of clubs.
    else => expect workable(act, 1, 6).is_empty()
  }
}

test "a number of clubs that's suggested does work, and no nearer one does" (seed: u32) {
  check_reason(model.small_act(seed))
}

test "the reason allows for fixed empty hands, and never blames the limits for one" (seed: u32) {
  act = model.small_act_with_empty_hands(seed)
  check_reason(act)
  if not model.completions(act).is_empty() { return }
  text = explain(act)
  for juggler in act.jugglers {
    for beat, wish in juggler.wishes {
      if wish.duration == 0 and text.contains("limits") {
        expect not " {text} ".contains(" {juggler.name}'s throw {beat + 1} ")
      }
    }
  }
}

fn slot_named(act: Act, owner: Str, number: Str) -> Int {
  juggler = act.jugglers.find_where(each => "{each.name}'s" == owner) else panic("no such juggler")
  act.slot(juggler, (number.to_int() else panic("not a number")) - 1)
}

// Checks a reason that says where some throws would land, and returns false for any other.
fn check_landings(act: Act) -> Bool {
  if not model.completions(act).is_empty() { return false }
  text = explain(act).replace(",", "")
  match text.words().list() {
    [a, _, m, "and", b, _, n, "would", "both", "land", "on", c, _, k] => {
      for slot in [slot_named(act, a, m), slot_named(act, b, n)] {
        expect model.landings_from(act, slot).filter_map(each => each) == [slot_named(act, c, k)]
      }
    }
    [a, _, m, "would", "land", "on", b, _, n, "which", "is", "an", "empty", "hand"] => {
      expect model.landings_from(act, slot_named(act, a, m)) == [slot_named(act, b, n)]
      expect model.landings_from(act, slot_named(act, b, n)) == [none]
    }
    else => {
      expect not text.contains("would")
      return false
    }
  }

  true
}

// Few acts get such a reason, so each run tries many.
test "what's said to land is a real throw, and what's called an empty hand is one" (seed: u32) {
  for step in 0..20 {
    drawn = seed +% u32(step)
    _ = check_landings(model.small_act(drawn))
    _ = check_landings(model.small_act_with_empty_hands(drawn))
  }
}

test "the drawn acts include ones whose throws would land together" {
  seeds = List.filled_by(300, seed => u32(seed))
  expect seeds.count(seed => check_landings(model.small_act_with_empty_hands(seed))) >= 10
}

// Narrow limits leave gaps between the possible numbers of clubs, which `small_act` seldom does.
test "the reason is true when the limits are narrow" {
  (jugglers, period) = each((2, 1), (2, 2), (2, 3), (3, 1))
  limits = "selfs {each("0", "0..1", "1", "2")};passes {each("1", "2", "3..4")}"
  check_reason(act_of(troupe("clubs {each(1..=7)}", alike(jugglers, period, limits))))
}

test "names the first demand that leaves no completion, if the act has one without them" (
  seed: u32,
  drawn: u32,
) {
  plain = each(model.small_act(seed), model.open_act(seed))
  act = model.with_any_demands(plain, drawn)
  var left = model.completions(plain)
  if left.is_empty() {
    expect explain(act) == explain(plain)
    return
  }

  for demand in act.demands {
    left.retain(pattern => model.meets(act, demand.goal, pattern))
    if left.is_empty() {
      expect explain(act).starts_with("line {demand.line} can't be met")
      return
    }
  }
}

test "a `want` never loosens a limit, or lets a blank be an empty hand" {
  expect reason("clubs 3;juggler A;max 4;throws ? ?;want 1 self of 5") == "line 5 can't be met"
  expect reason("clubs 1;juggler A;throws ? ?;want 1 throw") == "line 4 can't be met"
  expect reason("clubs 1;juggler A;throws 0 ?;want 1 throw;want 1.. selfs of 0")
    == "line 5 can't be met along with the `want` and `together` lines above it"
}
