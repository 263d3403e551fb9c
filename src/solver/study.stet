// Looks at one part of the system alone, such as one juggler's rows, for lessons about the whole.
part of solver

// Studying a part only saves time, so it mustn't take long.
const steps_of_study = 4
const tries_of_study = 10

// Some of the rows, which only affect the others through a gate. The gate and the sum are among
// them.
pub data Part { rows: List<Size>, gate: Size, sum: Size }

// Learns how low and how high the part's sum can be while its gate is shut. With only the part's
// rows it takes a few steps, and the lessons don't depend on the rest.
pub fn Solver.study(edit self, bounds: [Bounds], part: Part) {
  claim @has_problem_of(old self)

  if not is_ajar(bounds[@column_count + part.gate]) { return }
  (some(gate), some(sum)) = (part.rows.find(part.gate), part.rows.find(part.sum))
    else panic("a part has its gate and its sum")

  variables = List.filled_by(@column_count, column => Size(column))
    + part.rows.map(row => Size(@column_count + row))
  var alone = Solver.new(
    part.rows.map(row => @rows[row]),
    variables.map(variable => @widest[variable]),
    part.rows.map(row => @priorities[@column_count + row]),
    [gate],
  )

  var shut = variables.map(variable => bounds[variable])
  shut[@column_count + gate].high = 0
  for is_upper in [false, true] {
    found = alone.end_of_range(shut, @column_count + sum, is_upper) else continue
    lesson =
      found.map(condition => Condition { ..condition, variable: variables[condition.variable] })
    if not @lessons.has(lesson) { @learn(lesson) }
  }
}

// Holds the variable to less, or to more, than each solution has, until there's a lesson.
fn Solver.end_of_range(
  edit self,
  take bounds: List<Bounds>,
  variable: Size,
  is_upper: Bool,
) -> List<Condition>? {
  claim @has_problem_of(old self)
  claim if result is some(lesson) { is_lesson(@rows, @widest, lesson) }

  for _ in 0..steps_of_study {
    match @search(edit bounds, tries_of_study) {
      :solved(_) => {}
      :refuted(lesson) => return lesson
      :unknown => break
    }

    whole = bounds[variable]
    value = try @simplex.values[variable].round().to_int(whole.low, whole.high)
    bounds[variable] =
      Condition { variable, is_upper: not is_upper, value }.opposite().narrow(whole)
    if bounds[variable].low > bounds[variable].high { break }
  }

  none
}
