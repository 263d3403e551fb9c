import random
import ./model
import ./search { Search, as_tosses }
import ./shorthand { act_of, alike, narrow, troupe }

fn completions(act: Act) -> List<List<Throw>> {
  var search = Search.new(Act { ..act, demands: [] }), found = List<List<Throw>>()
  while search.next() is some(throws) { found.push(throws) }

  found
}

fn is_wanted(act: Act, throws: [Throw]) -> Bool {
  pattern = as_tosses(act, throws)
  act.demands.all(demand => model.meets(act, demand.goal, pattern))
}

// A wrong yes would only make the search slow, so the tests of its answers wouldn't show one.
test "knows exactly which paths lead to a wanted completion" (seed: u32, drawn: u32) {
  act = model.with_any_demands(each(model.small_act(seed), model.open_act(seed)), drawn)
  var planner = Planner.of(act) else return
  is_hard = each(false, true)  // An act this small seldom is, so this treats it as one.
  if is_hard { planner.reveal_more() }
  found = completions(act)
  wanted = found.filter(throws => is_wanted(act, throws))
  expect planner.can_finish([]) == not wanted.is_empty()

  var rng = random.new(drawn)
  for throws in rng.sample(found, min(found.size, 10)) {
    for size in 1..=throws.size {
      path = throws[..size]
      if is_hard {
        planner.study_jugglers(planner.bounds_after(path[..size - 1]))
      }

      expect planner.can_finish(path) == wanted.any(other => other[..size] == path)
    }
  }
}

test "after a look at a juggler alone, it knows at once whether they can do without passing" {
  threes = each(0..=7)
  parts = alike(1, 7, "{narrow};want {threes} selfs of 3") + alike(2, 7, narrow)
  var planner = Planner.of(act_of(troupe("clubs 9", parts))) else panic("no planner")
  planner.reveal_more()
  var bounds = planner.bounds_after([])
  planner.study_jugglers(bounds)
  bounds[planner.choices.size + planner.row_of(0, :passes)].high = 0

  // Alone, the 2s and the 4s come in pairs.
  expect (planner.solver.solve(bounds, most_tries: 1) is :impossible) == (threes is 2 | 4 | 6)
}

test "leaves alone an act with no demands, or with more than it has room for" {
  wants = ";want 1 self".repeat(each(0, max_rows))
  expect Planner.of(act_of("clubs 3;juggler A;throws ?{wants}")) is none
}

test "plans a troupe up to just the size that it has room for" {
  (jugglers, most_wants) = each((1, 4_986), (6, 4_951), (40, 4_713))
  for wants in [most_wants, most_wants + 1] {
    text = troupe("clubs 3", alike(jugglers, 1, "max 3")) + ";want 1 self".repeat(wants)
    expect (Planner.of(act_of(text)) is none) == (wants > most_wants)
  }
}
