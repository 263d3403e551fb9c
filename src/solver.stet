// Looks for whole numbers that keep some weighted sums, and the numbers themselves, within bounds.
//
// This is branch and bound. The simplex method proposes, and each of its answers is checked in
// exact arithmetic, so a rounding error can only cost time. Each dead end leaves a lesson, which
// keeps one juggler's trouble from being found again for each way that the others can throw.
import ./blame
import ./lessons { Condition, is_lesson }
import ./linear { Bounds, Term, is_solution }
import ./simplex { Simplex }

pub type Answer = solved(columns: List<Int>) | impossible | unknown

// How much a split on a variable is likely to settle.
pub table Priority | weight: F64 {
  column           | 1.0
  low              | 30.0
  medium           | 100.0
  high             | 150.0
}

// The bounds of a branch that's refuted keep all of its lesson's conditions.
type Finding = solved(columns: List<Int>) | refuted(lesson: List<Condition>) | unknown

// Whether the solver chose a split, or a lesson that it already had forced it.
type Origin = chosen | forced

const first_patience = 5
const tolerance = 1e-5  // A value that's this near a whole number is taken for it.

// Studying a part only saves time, so it mustn't take long.
const steps_of_study = 4
const tries_of_study = 10

// Every branch looks through the lessons, so only the shorter ones are kept.
const max_lessons = 2_000
const max_lesson_size = 500

// The variables are the columns, and then the rows' sums.
pub type Solver {
  pub readonly column_count: Size,
  pub readonly rows: List<List<Term>>,
  pub readonly widest: List<Bounds>,  // for each variable
  priorities: List<Priority>,         // for each variable
  gates: List<Size>,                  // the variables that are gates
  simplex: Simplex,
  lessons: List<List<Condition>> = [],
  blame: List<F64>,          // for each variable, how often it's been in a lesson lately
  is_restart: Bool = false,  // whether an earlier try at this question ran out of patience
  patience: Int = 0,         // how many dead ends this try may meet
  dead_ends: Int = 0,        // how many it has met
}
  claim @widest.size == @column_count + @rows.size
  claim every lesson in @lessons { is_lesson(@rows, @widest, lesson) }

spec fn Solver.has_problem_of(self, other: Solver) -> Bool {
  @column_count == other.column_count and @rows == other.rows and @widest == other.widest
}

spec fn Solver.is_right(self, finding: Finding, bounds: [Bounds]) -> Bool {
  if finding is :refuted(lesson) {
    is_lesson(@rows, @widest, lesson) and lessons.all_follow(lesson, bounds)
  }
}

// Takes the widest bounds that each variable will be given, a priority for each row, and the rows
// that are gates. A gate is a sum that lets part of the system affect the rest, unless it's 0.
pub fn Solver.new(
  rows: [List<Term>],
  widest: [Bounds],
  priorities: [Priority],
  gate_rows: [Size] = [],
) -> Solver {
  require widest.size >= rows.size and priorities.size == rows.size

  column_count = widest.size - rows.size
  Solver {
    column_count,
    rows,
    widest,
    priorities: List.filled(column_count, Priority.column) + priorities,
    gates: gate_rows.map(row => Size(column_count + row)),
    simplex: Simplex.new(column_count, rows),
    blame: List.filled(widest.size, 0.0),
  }
}

// Takes bounds for each variable. It gives up after `most_tries`, if that's given.
pub fn Solver.solve(edit self, take bounds: List<Bounds>, most_tries: Int? = none) -> Answer {
  require bounds.size == @widest.size and every variable, each in bounds {
    @widest[variable].low <= each.low and each.high <= @widest[variable].high
  }

  claim @column_count == old @column_count and @rows == old @rows
  claim if result is :impossible {
    every columns: List<Int> { not is_solution(@rows, old bounds, columns) }
  }

  if bounds.any(each => each.low > each.high) { return :impossible }

  match @search(edit bounds, most_tries) {
    :solved(columns) => :solved(columns)
    :refuted(_) => :impossible
    :unknown => :unknown
  }
}

// Some of the rows, which only affect the others through a gate. The gate and the sum are among
// them.
pub data Part { rows: List<Size>, gate: Size, sum: Size }

// Learns how low and how high the part's sum can be while its gate is shut. With only the part's
// rows it takes a few steps, and the lessons don't depend on the rest.
pub fn Solver.study(edit self, bounds: [Bounds], part: Part) {
  claim @column_count == old @column_count and @rows == old @rows

  if not is_ajar(bounds[@column_count + part.gate]) { return }
  (some(gate), some(sum)) = (part.rows.find(part.gate), part.rows.find(part.sum))
    else panic("a part has its gate and its sum")

  variables = List.filled_by(@column_count, column => Size(column))
    + part.rows.map(row => Size(@column_count + row))
  var alone = Solver.new(
    part.rows.map(row => @rows[row]),
    variables.map(variable => @widest[variable]),
    part.rows.map(row => @priorities[@column_count + row]),
    [gate],
  )

  var shut = variables.map(variable => bounds[variable])
  shut[@column_count + gate].high = 0
  for is_upper in [false, true] {
    found = alone.end_of_range(shut, @column_count + sum, is_upper) else continue
    lesson =
      found.map(condition => Condition { ..condition, variable: variables[condition.variable] })
    if not @lessons.has(lesson) { @learn(lesson) }
  }
}

// Holds the variable to less, or to more, than each solution has, until there's a lesson.
fn Solver.end_of_range(
  edit self,
  take bounds: List<Bounds>,
  variable: Size,
  is_upper: Bool,
) -> List<Condition>? {
  claim @has_problem_of(old self)
  claim if result is some(lesson) { is_lesson(@rows, @widest, lesson) }

  for _ in 0..steps_of_study {
    match @search(edit bounds, tries_of_study) {
      :solved(_) => {}
      :refuted(lesson) => return lesson
      :unknown => break
    }

    whole = bounds[variable]
    value = try @simplex.values[variable].round().to_int(whole.low, whole.high)
    bounds[variable] =
      Condition { variable, is_upper: not is_upper, value }.opposite().narrow(whole)
    if bounds[variable].low > bounds[variable].high { break }
  }

  none
}

// A poor first split can double all the work below it, so a long search starts over, with more
// patience and with what it has learned.
fn Solver.search(edit self, edit bounds: List<Bounds>, most_tries: Int?) -> Finding {
  claim @has_problem_of(old self) and bounds == old bounds
  claim @is_right(result, bounds)

  @patience = first_patience
  var tries = 0
  loop {
    @is_restart = tries > 0
    @dead_ends = 0
    finding = @branch(edit bounds)
    tries += 1
    if finding is not :unknown or tries == most_tries { return finding }
    if @dead_ends <= @patience { break }
    @patience += @patience / 5
    for edit each in @blame { each /= 2.0 }
  }

  // Whatever rounding error spoiled this answer would spoil the next ones too.
  @simplex.start_afresh()
  :unknown
}

fn Solver.branch(edit self, edit bounds: List<Bounds>) -> Finding {
  claim @has_problem_of(old self) and bounds == old bounds
  claim @is_right(result, bounds)

  if lessons.closest(@lessons, bounds) is some(lesson) {
    last =
      lesson.first_where(condition => not condition.is_kept_by(bounds)) else return :refuted(lesson)
    return @branch_beyond(edit bounds, last, lesson, :forced)
  }

  if @dead_ends > @patience { return :unknown }
  match @simplex.solve(bounds) {
    :in_bounds => {}
    :gave_up => return :unknown
    :out_of_bounds(weights) => {
      @dead_ends += 1
      lesson = blame.lesson_from(@rows, @widest, bounds, weights) else return :unknown

      // Most questions end at their first dead end, and those lessons would crowd out the rest.
      if @dead_ends > 1 { @learn(lesson) }
      return :refuted(lesson)
    }
  }

  variable = @variable_to_split() else return @rounded(bounds)
  split = @gate_to_shut(bounds) else @half_to_try(variable, bounds[variable]) else return :unknown
  finding = @branch_within(edit bounds, split)
  :refuted(lesson) = finding else return finding

  // If the split wasn't to blame, its other half would fail for the same reason.
  if not lesson.any(condition => split.implies(condition)) { return finding }
  @branch_beyond(edit bounds, split, lesson, :chosen)
}

fn Solver.branch_within(edit self, edit bounds: List<Bounds>, split: Condition) -> Finding {
  claim @has_problem_of(old self) and bounds == old bounds
  claim @is_right(result, bounds.with_item_at(split.variable, split.narrow(bounds[split.variable])))

  whole = bounds[split.variable]
  bounds[split.variable] = split.narrow(whole)
  finding = @branch(edit bounds)
  bounds[split.variable] = whole
  finding
}

// Tries the other half of a split, when the lesson refutes the half that's within it.
fn Solver.branch_beyond(
  edit self,
  edit bounds: List<Bounds>,
  split: Condition,
  lesson: [Condition],
  origin: Origin,
) -> Finding {
  proved require is_lesson(@rows, @widest, lesson)
  proved require every condition in lesson {
    condition.follows_from(bounds) or split.implies(condition)
  }

  claim @has_problem_of(old self) and bounds == old bounds
  claim @is_right(result, bounds)

  rest = split.opposite()
  finding = @branch_within(edit bounds, rest)
  :refuted(other) = finding else return finding
  if not other.any(condition => rest.implies(condition)) { return finding }
  both = lessons.joined(split, lesson, other)

  // What a known lesson forced is too easily found again to keep.
  if origin is :chosen { @learn(both) }
  :refuted(both)
}

fn Solver.learn(edit self, lesson: [Condition]) {
  proved require is_lesson(@rows, @widest, lesson)
  claim @has_problem_of(old self)

  for condition in lesson { @blame[condition.variable] += 1.0 }

  if lesson.size > max_lesson_size { return }
  if @lessons.size == max_lessons {
    @lessons.sort_by(each => each.size)
    @lessons.truncate(max_lessons / 2)
  }

  @lessons.push(lesson)
}

// A variable that's been blamed before is likely to be near the trouble again.
fn Solver.urgency(self, variable: Size) -> F64 {
  @priorities[variable].weight * (@blame[variable] + 0.01)
}

// Splitting columns is the quick way to a solution, but splitting a sum rules out much more.
fn Solver.may_split_sums(self) -> Bool { @is_restart }

// Returns a variable that isn't a whole number yet.
fn Solver.variable_to_split(self) -> Size? {
  var best: Size? = none, best_score = 0.0
  for variable in @simplex.basis {
    value = @simplex.values[variable]
    fraction = (value - value.round()).abs()
    is_sum = variable >= @column_count
    if fraction < tolerance or (is_sum and not @may_split_sums()) { continue }
    score = fraction * @urgency(variable)
    if score > best_score { (best, best_score) = (variable, score) }
  }

  best
}

// Returns a condition that holds a gate at 0, where it happens to be. The lessons then name the
// gate, in place of whatever else kept it there.
fn Solver.gate_to_shut(self, bounds: [Bounds]) -> Condition? {
  if not @may_split_sums() { return none }
  at_zero = @gates.filter(gate => is_ajar(bounds[gate]) and @simplex.values[gate] < tolerance)
  Condition {
    variable: try at_zero.max_by(variable => @urgency(variable)),
    is_upper: true,
    value: 0,
  }
}

// Says whether a gate could be either shut or open.
fn is_ajar(bounds: Bounds) -> Bool { bounds.low == 0 and bounds.high > 0 }

// Most columns end up at 0, so raising one settles much more than lowering it.
fn Solver.half_to_try(self, variable: Size, whole: Bounds) -> Condition? {
  value = @simplex.values[variable]
  lower = Condition {
    variable,
    is_upper: true,
    value: try value.floor().to_int(whole.low, whole.high - 1),
  }

  if variable < @column_count or value - value.floor() > 0.5 { lower.opposite() } else { lower }
}

fn Solver.rounded(self, bounds: [Bounds]) -> Finding {
  claim result is not :refuted(_)

  var columns = List<Int>()
  for column, each in bounds[..@column_count] {
    columns.push(@simplex.values[column].round().to_int(each.low, each.high) else return :unknown)
  }

  for row, terms in @rows {
    each = bounds[@column_count + row]
    sum = terms.sum(term => term.factor * columns[term.column])
    if sum < each.low or sum > each.high { return :unknown }
  }

  :solved(columns)
}
