// Says whether a pattern can still be finished so that it meets the act's demands.
//
// Demands interact. Everyone catches as many passes as they throw, and every 4 has to be paid for
// with a club or a 2. So all the rules go to the solver together, with a column for each choice and
// a row for each tally.
import ./act { Act, Throw }
import ./choices { Choice, are_choices_for }
import ./demands
import ./linear { Bounds }
import ./rules
import ./solver { Answer, Part, Solver }
import ./tallies { Subject, Tally, columns_for }

// The solver keeps a float for each pair of rows, so this many take 200 MB.
const max_rows = 5_000

// In a longer pattern, looking at each juggler alone costs more than it saves.
const longest_studied = 16

pub type Planner {
  pub readonly act: Act,
  choices: List<Choice>,
  tallies: List<Tally>,
  solver: Solver,
  is_revealing: Bool = false,  // whether it has the tallies that only a hard question needs
}
  claim are_choices_for(@act, @choices) and tallies.include_laps(@tallies)
  claim every each in @tallies { each.is_sound(@act, @choices) }
  claim @solver.rows == @tallies.map(each => each.terms)
  claim @solver.widest
    == @choices.map(_ => Bounds { low: 0, high: 1 }) + @tallies.map(each => each.bounds)

// Returns none if the act has no demands, or is too large to plan.
pub fn Planner.of(act: Act) -> Planner? {
  claim if result is some(planner) { planner.act == act }

  if act.demands.is_empty() or is_too_large(act) { return none }
  all_choices = choices.all(act)
  rows = tallies.all(act, all_choices)
  Planner { act, solver: solver_for(all_choices, rows), choices: all_choices, tallies: rows }
}

// This is a cutoff, and not a count of the rows. It charges five for each juggler, who gets none
// until a question is hard, and then up to seven. So a large troupe can go over `max_rows`.
fn is_too_large(act: Act) -> Bool {
  2 + 2 * act.slot_count() + act.demands.size + 5 * (act.jugglers.size + 1) > max_rows
}

// A juggler who doesn't pass can't affect the others, so each one's passes are a gate.
fn solver_for(choices: [Choice], rows: [Tally]) -> Solver {
  widest = List.filled(choices.size, Bounds { low: 0, high: 1 }) + rows.map(each => each.bounds)
  Solver.new(
    rows.map(each => each.terms),
    widest,
    rows.map(each => each.subject.priority),
    rows_where(rows, each => each.subject is :passes),
  )
}

fn rows_where(rows: [Tally], is_such: fn(Tally) -> Bool) -> List<Size> {
  List.filled_by(rows.size, row => Size(row)).filter(row => is_such(rows[row]))
}

// Says whether a wanted completion begins with the path. Returns none if it can't tell.
pub fn Planner.can_finish(edit self, path: [Throw]) -> Bool? {
  claim @act == old @act
  claim every throws: List<Throw> {
    if rules.is_wanted(@act, throws) and path.is_prefix_of(throws) { result != false }
  }

  loop {
    columns = match @solve(path) {
      :solved(found) => found
      :impossible => return false
      :unknown => return none
    }

    // There are too many pairs of sides to give each a tally, so one is added when it's needed.
    sides = @sides_to_link(columns) else return true
    if @tallies.size >= max_rows { return none }
    @add_tallies([tallies.of_crossings(@act, @choices, sides)])
  }
}

// Looks for choices that go on from the path and keep every tally. Most questions take one try, so
// it only prepares for a hard one when that fails.
fn Planner.solve(edit self, path: [Throw]) -> Answer {
  claim @act == old @act
  claim every throws: List<Throw> {
    if rules.is_wanted(@act, throws) and path.is_prefix_of(throws) { result is not :impossible }
  }

  var answer = @solver.solve(@bounds_after(path), most_tries: 1)
  if answer is :unknown and not @is_revealing {
    @reveal_more()
    answer = @solver.solve(@bounds_after(path), most_tries: 1)
  }

  if answer is not :unknown { return answer }
  bounds = @bounds_after(path)
  @study_jugglers(bounds)
  @solver.solve(bounds)
}

// If the act has `together`, returns two sides that these choices leave with no pass between them.
fn Planner.sides_to_link(self, columns: [Int]) -> List<Bool>? {
  if not @act.demands.any(demand => demand.goal is :together) { return none }
  var throws = List<Throw>()
  for column, choice in @choices {
    if columns[column] == 1 { throws.push(choice.shortest_throw()) }
  }

  demands.unlinked_sides(@act, throws)
}

// The solver's rows are fixed, so this starts a new one, with no lessons.
fn Planner.add_tallies(edit self, take more: List<Tally>) {
  proved require every each in more { each.is_sound(@act, @choices) }
  claim @act == old @act

  @tallies.append(more)
  @solver = solver_for(@choices, @tallies)
}

// More rows slow every step, and most acts never need these.
fn Planner.reveal_more(edit self) {
  claim @act == old @act

  @add_tallies(tallies.revealing(@act, @choices))
  @is_revealing = true
}

// A juggler's own lines may allow only some numbers of clubs without a pass, or none. That's quick
// to see alone, but in the troupe it would be found again for each way that the others can throw.
fn Planner.study_jugglers(edit self, bounds: [Bounds]) {
  claim @act == old @act

  if @act.period > longest_studied { return }
  for juggler in 0..@act.jugglers.size {
    @solver.study(bounds, Part {
      rows: rows_where(@tallies, each => each.juggler == juggler),
      gate: @row_of(juggler, :passes),
      sum: @row_of(juggler, :thrown_laps),
    })
  }
}

fn Planner.row_of(self, juggler: Size, subject: Subject) -> Size {
  @tallies.find_where(each => each.juggler == juggler and each.subject == subject)
    else panic("the revealing tallies have been added")
}

// The path rules out the other choices in its slots, and says how many laps its own ones take.
fn Planner.bounds_after(self, path: [Throw]) -> List<Bounds> {
  claim linear.are_narrower(result, @solver.widest)
  claim every throws: List<Throw> {
    if rules.is_wanted(@act, throws) and path.is_prefix_of(throws) {
      linear.is_solution(@solver.rows, result, columns_for(@choices, throws))
    }
  }

  var bounds = List<Bounds>(), over_fewest = 0, under_most = 0
  for done, choice in @choices {
    invariant over_fewest == tallies.laps_over_fewest(@choices[..done], path)
    invariant under_most == tallies.laps_under_most(@choices[..done], path)
    invariant bounds.size == done and every column, each in bounds {
      each.low == 0
        and each.high
          == if @choices[column].slot < path.size and not @choices[column].is_made_by(path) {
            0
          } else {
            1
          }
    }

    route = choice.route
    var high = 1
    if path.get(choice.slot) is some(throw) {
      if throw.landing == route.landing and route.fewest_laps <= throw.laps <= route.most_laps {
        over_fewest += throw.laps - route.fewest_laps
        under_most += route.most_laps - throw.laps
      } else {
        high = 0
      }
    }

    bounds.push(Bounds { low: 0, high })
  }

  row_bounds = @tallies.map(each => match each.subject {
    :fewest_laps => Bounds { ..each.bounds, high: each.bounds.high - over_fewest }
    :most_laps => Bounds { ..each.bounds, low: each.bounds.low + under_most }
    :passes | :thrown_laps | :caught_laps | :other => each.bounds
  })

  prove every throws: List<Throw> {
    if rules.is_wanted(@act, throws) and path.is_prefix_of(throws) {
      every row, each in @tallies {
        linear.holds(row_bounds[row], linear.row_sum(each.terms, columns_for(@choices, throws)))
      }
    }
  } by {
    if rules.is_wanted(@act, throws) and path.is_prefix_of(throws) {
      tallies.laps_bracket_clubs(@act, @choices, throws, path)
    }
  }

  bounds + row_bounds
}
