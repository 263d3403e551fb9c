// Says whether a pattern can still be finished so that it meets the act's demands.
//
// Demands interact. Everyone catches as many passes as they throw, and every 4 has to be paid for
// with a club or a 2. So all the rules go to the solver together: each choice is a column, which is
// 1 if the pattern makes it, and each rule is a row, which bounds a tally of those.
import ./act { Act, Throw, Want }
import ./choices { Choice }
import ./demands
import ./simplex { Bounds, Term }
import ./solver { Solver }

// The solver keeps a float for each pair of rows, so this many take 200 MB.
const max_rows = 5_000

// Only this many of the shortest durations get a tally, since an act with no limits has very many.
const tallied_durations = 4

data Tally { terms: List<Term>, bounds: Bounds }

pub type Planner {
  pub readonly act: Act,
  choices: List<Choice>,
  tallies: List<Tally>,  // The first two are the fewest and the most laps that the choices take.
  solver: Solver,
}

// Returns none if the act has no demands, or is too large to plan.
pub fn Planner.of(act: Act) -> Planner? {
  row_count = 2 * act.slot_count() + act.demands.size + act.jugglers.size
  if act.demands.is_empty() or row_count > max_rows { return none }
  open = choices.all(act)
  var tallies: List<Tally> = [
    tally(open, 0, act.clubs, choice => choice.route.fewest_laps),
    tally(open, act.clubs, none, choice => choice.route.most_laps),
  ]

  for slot in 0..act.slot_count() {
    tallies.push(count(open, 1, 1, choice => choice.slot == slot))
    tallies.push(count(open, 1, 1, choice => choice.route.landing == slot))
  }

  for demand in act.demands {
    if demand.goal is :want(want) { tallies.push(want_tally(act, open, want)) }
  }

  tallies.append(revealing_tallies(act, open))
  Planner { act, solver: solver_for(open, tallies), choices: open, tallies }
}

fn solver_for(open: [Choice], tallies: [Tally]) -> Solver {
  Solver.new(open.size, tallies.map(each => each.terms))
}

fn tally(open: [Choice], low: Int, high: Int?, factor: fn(Choice) -> Size) -> Tally {
  var terms = List<Term>(), total = 0
  for column, choice in open {
    amount = factor(choice)
    if amount > 0 { terms.push(Term { column, factor: amount }) }
    total += amount
  }

  Tally { terms, bounds: Bounds { low, high: high else total } }
}

fn count(open: [Choice], low: Int, high: Int?, is_counted: fn(Choice) -> Bool) -> Tally {
  tally(open, low, high, choice => if is_counted(choice) { 1 } else { 0 })
}

fn want_tally(act: Act, open: [Choice], want: Want) -> Tally {
  count(
    open,
    want.fewest,
    want.most,
    choice => demands.counts(act, want, choice.slot, choice.shortest_throw()),
  )
}

// These rule nothing out by their bounds, but they have to be whole numbers. When the demands call
// for half a club or half a 4, the solver sees it here, without trying each place for it.
fn revealing_tallies(act: Act, open: [Choice]) -> List<Tally> {
  var durations = open.map(choice => choice.duration(act)).sorted()
  durations.dedup()
  durations.truncate(tallied_durations)
  var tallies =
    durations.map(ticks => count(open, 0, none, choice => choice.duration(act) == ticks))
  for juggler in 0..act.jugglers.size {
    tallies.push(tally(open, 0, none, choice => if choice.thrower(act) == juggler {
      choice.route.fewest_laps
    } else {
      0
    }))

    for ticks in durations {
      tallies.push(
        count(
          open,
          0,
          none,
          choice => choice.thrower(act) == juggler and choice.duration(act) == ticks,
        )
      )
    }
  }

  tallies
}

// There are too many splits to list them all for `together`, so this is made when one is needed.
fn crossing_tally(act: Act, open: [Choice], sides: [Bool]) -> Tally {
  count(
    open,
    1,
    none,
    choice => sides[choice.thrower(act)] and not sides[act.juggler_of(choice.route.landing)],
  )
}

// Says whether a wanted completion begins with the path. Returns none if it can't tell.
pub fn Planner.can_finish(edit self, path: [Throw]) -> Bool? {
  loop {
    columns = match @solver.solve(@bounds_after(path)) {
      :solved(found) => found
      :impossible => return false
      :unknown => return none
    }

    if not @act.demands.any(demand => demand.goal is :together) { return true }
    var throws = List<Throw>()
    for column, choice in @choices {
      if columns[column] == 1 { throws.push(choice.shortest_throw()) }
    }

    sides = demands.unlinked_sides(@act, throws) else return true
    if @tallies.size >= max_rows { return none }
    @tallies.push(crossing_tally(@act, @choices, sides))
    @solver = solver_for(@choices, @tallies)
  }
}

// The path rules out the other choices in its slots, and says how many laps its own ones take.
fn Planner.bounds_after(self, path: [Throw]) -> List<Bounds> {
  var bounds = List.filled(@choices.size, Bounds { low: 0, high: 1 })
  var over_fewest = 0, under_most = 0
  for column, choice in @choices {
    throw = path.get(choice.slot) else continue
    route = choice.route
    if throw.landing == route.landing and route.fewest_laps <= throw.laps <= route.most_laps {
      over_fewest += throw.laps - route.fewest_laps
      under_most += route.most_laps - throw.laps
    } else {
      bounds[column].high = 0
    }
  }

  for each in @tallies { bounds.push(each.bounds) }
  bounds[@choices.size].high -= over_fewest
  bounds[@choices.size + 1].low += under_most
  bounds
}
