// Looks for whole numbers that keep some weighted sums, and the numbers themselves, within bounds.
//
// This is branch and bound. The simplex method proposes, and each of its answers is checked in
// exact arithmetic, so a rounding error can only cost time. Each dead end leaves a lesson, which
// keeps one juggler's trouble from being found again for each way that the others can throw.
part solver/splits, solver/study

import ./blame
import ./lessons { Condition, is_lesson }
import ./linear { Bounds, Term, is_solution }
import ./simplex { Simplex }

pub type Answer = solved(columns: List<Int>) | impossible | unknown

// The bounds of a branch that's refuted keep all of its lesson's conditions.
type Finding = solved(columns: List<Int>) | refuted(lesson: List<Condition>) | unknown

// Whether the solver chose a split, or a lesson that it already had forced it.
type Origin = chosen | forced

const first_patience = 5

// Every branch looks through the lessons, so only the shorter ones are kept.
const max_lessons = 2_000
const max_lesson_size = 500

// The variables are the columns, and then the rows' sums.
pub type Solver {
  pub readonly column_count: Size,
  pub readonly rows: List<List<Term>>,
  pub readonly widest: List<Bounds>,  // for each variable
  priorities: List<Priority>,         // for each variable
  gates: List<Size>,                  // the variables that are gates
  simplex: Simplex,
  lessons: List<List<Condition>> = [],
  blame: List<F64>,          // for each variable, how often it's been in a lesson lately
  is_restart: Bool = false,  // whether an earlier try at this question ran out of patience
  patience: Int = 0,         // how many dead ends this try may meet
  dead_ends: Int = 0,        // how many it has met
}
  claim @widest.size == @column_count + @rows.size
  claim every lesson in @lessons { is_lesson(@rows, @widest, lesson) }

pub spec fn Solver.has_problem_of(self, other: Solver) -> Bool {
  @column_count == other.column_count and @rows == other.rows and @widest == other.widest
}

spec fn Solver.is_right(self, finding: Finding, bounds: [Bounds]) -> Bool {
  if finding is :refuted(lesson) {
    is_lesson(@rows, @widest, lesson) and lessons.all_follow(lesson, bounds)
  }
}

// Takes the widest bounds that each variable will be given, a priority for each row, and the rows
// that are gates. A gate is a sum that lets part of the system affect the rest, unless it's 0.
pub fn Solver.new(
  rows: [List<Term>],
  widest: [Bounds],
  priorities: [Priority],
  gate_rows: [Size] = [],
) -> Solver {
  require widest.size >= rows.size and priorities.size == rows.size

  column_count = widest.size - rows.size
  Solver {
    column_count,
    rows,
    widest,
    priorities: List.filled(column_count, Priority.column) + priorities,
    gates: gate_rows.map(row => Size(column_count + row)),
    simplex: Simplex.new(column_count, rows),
    blame: List.filled(widest.size, 0.0),
  }
}

// Takes bounds for each variable. It gives up after `most_tries`, if that's given.
pub fn Solver.solve(edit self, take bounds: List<Bounds>, most_tries: Int? = none) -> Answer {
  proved require linear.are_narrower(bounds, @widest)
  claim @has_problem_of(old self)
  claim if result is :impossible {
    every columns: List<Int> { not is_solution(@rows, old bounds, columns) }
  }

  if bounds.any(each => each.low > each.high) { return :impossible }

  match @search(edit bounds, most_tries) {
    :solved(columns) => :solved(columns)
    :refuted(_) => :impossible
    :unknown => :unknown
  }
}

// A poor first split can double all the work below it, so a long search starts over, with more
// patience and with what it has learned.
fn Solver.search(edit self, edit bounds: List<Bounds>, most_tries: Int?) -> Finding {
  claim @has_problem_of(old self) and bounds == old bounds
  claim @is_right(result, bounds)

  @patience = first_patience
  var tries = 0
  loop {
    @is_restart = tries > 0
    @dead_ends = 0
    finding = @branch(edit bounds)
    tries += 1
    if finding is not :unknown or tries == most_tries { return finding }
    if @dead_ends <= @patience { break }
    @patience += @patience / 5
    for edit each in @blame { each /= 2.0 }
  }

  // Whatever rounding error spoiled this answer would spoil the next ones too.
  @simplex.start_afresh()
  :unknown
}

fn Solver.branch(edit self, edit bounds: List<Bounds>) -> Finding {
  claim @has_problem_of(old self) and bounds == old bounds
  claim @is_right(result, bounds)

  if lessons.closest(@lessons, bounds) is some(lesson) {
    last =
      lesson.first_where(condition => not condition.is_kept_by(bounds)) else return :refuted(lesson)
    return @branch_beyond(edit bounds, last, lesson, :forced)
  }

  if @dead_ends > @patience { return :unknown }
  match @simplex.solve(bounds) {
    :in_bounds => {}
    :gave_up => return :unknown
    :out_of_bounds(weights) => {
      @dead_ends += 1
      lesson = blame.lesson_from(@rows, @widest, bounds, weights) else return :unknown

      // Most questions end at their first dead end, and those lessons would crowd out the rest.
      if @dead_ends > 1 { @learn(lesson) }
      return :refuted(lesson)
    }
  }

  variable = @variable_to_split() else return @rounded(bounds)
  split = @gate_to_shut(bounds) else @half_to_try(variable, bounds[variable]) else return :unknown
  finding = @branch_within(edit bounds, split)
  :refuted(lesson) = finding else return finding

  // If the split wasn't to blame, its other half would fail for the same reason.
  if not lesson.any(condition => split.implies(condition)) { return finding }
  @branch_beyond(edit bounds, split, lesson, :chosen)
}

fn Solver.branch_within(edit self, edit bounds: List<Bounds>, split: Condition) -> Finding {
  claim @has_problem_of(old self) and bounds == old bounds
  claim @is_right(result, bounds.with_item_at(split.variable, split.narrow(bounds[split.variable])))

  whole = bounds[split.variable]
  bounds[split.variable] = split.narrow(whole)
  finding = @branch(edit bounds)
  bounds[split.variable] = whole
  finding
}

// Tries the other half of a split, when the lesson refutes the half that's within it.
fn Solver.branch_beyond(
  edit self,
  edit bounds: List<Bounds>,
  split: Condition,
  lesson: [Condition],
  origin: Origin,
) -> Finding {
  proved require is_lesson(@rows, @widest, lesson)
  proved require every condition in lesson {
    condition.follows_from(bounds) or split.implies(condition)
  }

  claim @has_problem_of(old self) and bounds == old bounds
  claim @is_right(result, bounds)

  rest = split.opposite()
  finding = @branch_within(edit bounds, rest)
  :refuted(other) = finding else return finding
  if not other.any(condition => rest.implies(condition)) { return finding }
  both = lessons.joined(split, lesson, other)

  // What a known lesson forced is too easily found again to keep.
  if origin is :chosen { @learn(both) }
  :refuted(both)
}

fn Solver.learn(edit self, lesson: [Condition]) {
  proved require is_lesson(@rows, @widest, lesson)
  claim @has_problem_of(old self)

  for condition in lesson { @blame[condition.variable] += 1.0 }

  if lesson.size > max_lesson_size { return }
  if @lessons.size == max_lessons {
    @lessons.sort_by(each => each.size)
    @lessons.truncate(max_lessons / 2)
  }

  @lessons.push(lesson)
}

fn Solver.rounded(self, bounds: [Bounds]) -> Finding {
  claim result is not :refuted(_)

  var columns = List<Int>()
  for column, each in bounds[..@column_count] {
    columns.push(@simplex.values[column].round().to_int(each.low, each.high) else return :unknown)
  }

  for row, terms in @rows {
    each = bounds[@column_count + row]
    sum = terms.sum(term => term.factor * columns[term.column])
    if sum < each.low or sum > each.high { return :unknown }
  }

  :solved(columns)
}
