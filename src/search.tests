import random
import ./act { Demand, Juggler, Limits, Want, Wish }
import ./model { Toss }
import ./planted
import ./shorthand { act_of, alike, blanks, name_of, narrow, troupe }

pub fn as_tosses(act: Act, throws: [Throw]) -> List<Toss> {
  List.filled_by(throws.size, slot => Toss {
    catcher: act.juggler_of(throws[slot].landing),
    duration: act.duration(slot, throws[slot]),
  })
}

fn all_completions(act: Act) -> List<List<Toss>> {
  var search = Search.new(act), found = List<List<Toss>>()
  while search.next() is some(throws) { found.push(as_tosses(act, throws)) }

  expect search.next() is none
  found
}

fn solo_patterns(clubs: Int, highest: Int, wishes: List<Wish>) -> List<Text> {
  jugglers: List<Juggler> = [Juggler { name: "Ann", limits: Limits { max: highest }, wishes }]
  all_completions(Act { clubs, ticks_per_beat: 1, period: wishes.size, jugglers })
    .map(tosses => tosses.map(toss => "{toss.duration}").join(""))
}

test "finds the well-known siteswaps, the most even first" {
  expect solo_patterns(3, 5, [Wish { duration: 5 }, Wish {}, Wish {}]) == ["522", "531"]
  expect solo_patterns(3, 5, [Wish {}, Wish {}]) == ["33", "24", "42", "15", "51"]
  expect solo_patterns(4, 9, [Wish { duration: 4 }, Wish { duration: 3 }]).is_empty()
}

test "a blank gets the duration nearest to the average, even if that's a fraction" {
  // The average is 3+2/3, however finely a limit that never matters divides the beat.
  limit = each("9", "9.5", "9.2")
  act = act_of("clubs 11;juggler A;max {limit};throws ?;juggler B;throws ?;juggler C;throws ?")
  var search = Search.new(act)
  first = as_tosses(act, search.next() else panic("no completion was found"))
  expect first.map(toss => toss.duration / act.ticks_per_beat) == [4, 3, 4]
}

test "lists each completion that the model finds, once and in the promised order" (seed: u32) {
  act = model.small_act(seed)
  expect all_completions(act) == model.in_promised_order(act, model.completions(act))
}

test "lists the model's completions around fixed empty hands" (seed: u32) {
  act = model.small_act_with_empty_hands(seed)
  expect all_completions(act) == model.in_promised_order(act, model.completions(act))
}

test "many of the acts with fixed empty hands have completions" {
  seeds = List.filled_by(200, seed => u32(seed))
  expect seeds.count(seed => has_completion(model.small_act_with_empty_hands(seed))) >= 40
}

test "many of the small acts have completions, and many have none" {
  var count = 0
  for seed in 0..200 {
    var search = Search.new(model.small_act(u32(seed)))
    if search.next() is not none { count += 1 }
  }

  expect 50 <= count <= 150
}

// Says whether a troupe whose members all have the same limits can fill a pattern of blanks.
fn can_fill(clubs: Int, jugglers: Int, period: Int, limits: Str) -> Bool {
  has_completion(act_of(troupe("clubs {clubs}", alike(jugglers, period, limits))))
}

test "sees at once that a large act has too few or too many clubs" {
  expect can_fill(each(8, 13, 16), 4, 20, narrow)
  expect not can_fill(each(7, 17), 4, 20, narrow)
}

test "sees at once that the passes can't come out even" {
  expect can_fill(each(6, 8), 2, 99, "selfs 3;passes 4")
  expect not can_fill(7, 2, 99, "selfs 3;passes 4")
  expect can_fill(7, 2, 100, "selfs 3;passes 4")
}

// Jugglers who have the same limits, and only pass to each other.
data Group { size: Int, selfs: Text, passes: Text, is_ring: Bool = false }

// However these trade passes, they keep up three clubs each.
fn beginners(size: Int) -> Group { Group { size, selfs: "3", passes: "3" } }

fn act_of_groups(clubs: Int, period: Int, groups: [Group]) -> Act {
  var parts = List<Text>()
  for group in groups {
    names = List.filled_by(group.size, index => name_of(parts.size + index))
    for index in 0..group.size {
      partners = if group.is_ring { names[(index + 1) % group.size] } else { names.join(" ") }
      parts.push("selfs {group.selfs};passes {group.passes};partners {partners};{blanks(period)}")
    }
  }

  act_of(troupe("clubs {clubs}", parts))
}

fn has_completion(act: Act) -> Bool {
  var search = Search.new(act)
  search.next() is not none
}

test "doesn't go through every way for the beginners to pass, when the others are stuck" {
  ring = Group { size: 4, selfs: "3", passes: "5..6", is_ring: true }
  expect has_completion(act_of_groups(35, 7, [beginners(6), ring]))

  // The three can't keep up ten clubs, since that would take one pass alone.
  trio = Group { size: 3, selfs: "3", passes: "4" }
  expect not has_completion(act_of_groups(40, 1, [beginners(10), trio]))
}

// The search can't remember dead ends here, so the planner has to see them.
test "nor does it when there's a demand" {
  want = Want { juggler: 0, fewest: 1, most: none, kind: :passes(none) }
  demanded: List<Demand> = [Demand { line: 1, goal: :want(want) }]
  ring = Group { size: 4, selfs: "3", passes: "5..6", is_ring: true }
  expect has_completion(Act { ..act_of_groups(35, 7, [beginners(6), ring]), demands: demanded })

  trio = Group { size: 3, selfs: "3", passes: "4" }
  expect not has_completion(Act {
    ..act_of_groups(40, 1, [beginners(10), trio]),
    demands: demanded,
  })
}

// Ten beginners can pass in millions of ways on each beat, so this only ends if the search doesn't
// multiply their choices by the experts' dead ends.
test "a group that can't affect the others doesn't stop an act from being answered" (seed: u32) {
  var rng = random.new(seed)
  experts = Group {
    size: rng.between(2, 3),
    selfs: ["3", "2..3", "3..4"][rng.below(3)],
    passes: ["4", "5", "6", "5..6"][rng.below(4)],
    is_ring: rng.chance(0.3),
  }

  period = rng.between(1, 3)
  var groups: List<Group> = [beginners(10), experts]
  rng.shuffle(edit groups)
  for clubs in 2 * experts.size..=6 * experts.size {
    expect has_completion(act_of_groups(30 + clubs, period, groups))
      == has_completion(act_of_groups(clubs, period, [experts]))
  }
}

// Narrow limits leave gaps between the possible numbers of clubs, which `small_act` seldom does.
test "misses no completion when the limits are narrow" {
  (jugglers, period) = each((2, 3), (2, 4), (3, 2), (4, 1), (4, 2))
  (own, pass) = each((1, 2), (1, 3), (1, 4), (3, 1), (2, 4))
  var parts = alike(jugglers, period, "selfs {own};passes {pass}")
  for index, edit part in parts {
    if jugglers > 2 { part.add(";partners {name_of((index + 1) % jugglers)}") }
  }

  act = act_of(troupe("clubs {jugglers + each(0..7)}", parts))
  expect all_completions(act) == model.in_promised_order(act, model.completions(act))
}

test "completes an act of a real size that's known to have a completion" (seed: u32) {
  (act, _) = planted.act_and_pattern(seed)
  var search = Search.new(act)
  tosses = as_tosses(act, search.next() else panic("no completion was found"))
  expect model.completions(planted.with_blanks(act, tosses, [])) == [tosses]
}

test "lists the model's completions for eight blanks in an act of a real size" (seed: u32) {
  (open_act, tosses) = planted.act_and_pattern(seed)

  // Blanks that are near each other can trade landings.
  var rng = random.new(seed)
  first = rng.below(tosses.size)
  slots = rng.sample(List.filled_by(12, step => (first + step) % tosses.size), 8)
  act = planted.with_blanks(open_act, tosses, slots)
  found = all_completions(act)
  expect found.has(tosses) and found == model.in_promised_order(act, model.completions(act))

  demanding = model.with_demands(act, tosses, seed)
  expect all_completions(demanding) == model.in_promised_order(act, model.completions(demanding))
}

test "demands only take completions away, and leave the rest in order" (seed: u32, drawn: u32) {
  plain = each(model.small_act(seed), model.small_act_with_empty_hands(seed), model.open_act(seed))
  act = model.with_any_demands(plain, drawn)
  expect all_completions(act) == model.in_promised_order(act, model.completions(act))
}

test "the drawn demands often take away some completions, and often all of them" {
  var some_count = 0, all_count = 0
  for seed in 0..60 {
    plain = model.open_act(u32(seed))
    before = model.completions(plain).size
    after = model.completions(model.with_any_demands(plain, u32(seed))).size
    if 0 < after < before { some_count += 1 }
    if 0 == after < before { all_count += 1 }
  }

  expect some_count >= 20 and all_count >= 10
}

test "a lone juggler is together, and so are jugglers who are linked through others" {
  text = each(
    "clubs 3;juggler A;throws 3",
    "clubs 9;juggler A;throws 3>B 3;juggler B;throws 3>A 3>C;juggler C;throws 3 3>B",
  )

  expect has_completion(act_of("together;{text}"))
}

// Sifting would never get through the completions of these acts.
test "sees at once that the demands can't be met" {
  (clubs, lines, last_lines) = each(
    (20, "want 3 passes", "want 7 passes"),
    (20, "want 3 passes", "want 3 passes;want 2 catches"),  // Each pass is paid back by a catch.
    (20, "want 1 pass", "want 6 passes"),
    (20, "want 1.. passes", "want 0 passes;together"),
    (20, "want ..1 throw of 4", "want ..6 throws of 4"),  // Twenty clubs need twelve 4s.
    (18, "", "want 0 passes;want 1 self of 4;want 5 selfs of 3"),  // That's 3+1/6 clubs.
    (18, "want 1 throw of 3", "want 2 throws of 3"),  // The 2s and the 4s can't pair off.
  )

  parts = alike(5, 6, "{narrow};{lines}") + alike(1, 6, "{narrow};{last_lines}")
  expect not has_completion(act_of(troupe("clubs {clubs}", parts)))
}

test "an act of a real size is completed as its demands ask, when that's known to be possible" (
  seed: u32,
) {
  (plain, pattern) = planted.act_and_pattern(seed)
  drawn = model.with_demands(plain, pattern, seed)
  act = Act {
    ..drawn,
    demands: drawn.demands.filter(demand => model.meets(plain, demand.goal, pattern)),
  }

  var search = Search.new(act)
  tosses = as_tosses(act, search.next() else panic("no completion was found"))
  expect model.completions(planted.with_blanks(act, tosses, [])) == [tosses]
}

test "an act that's too large to plan is still sifted" {
  act = act_of("clubs 3;juggler A;max 5;throws ? ?" + ";want 1 self of 4..".repeat(5000))
  expect Planner.of(act) is none
  expect all_completions(act).map(tosses => tosses[0].duration) == [2, 4, 1, 5]
}
