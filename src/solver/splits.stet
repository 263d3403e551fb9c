// Picks the next split. Any split would give the right answer, but the time swings widely with it.
part of solver

// How much a split on a variable is likely to settle.
pub table Priority | weight: F64 {
  column           | 1.0
  low              | 30.0
  medium           | 100.0
  high             | 150.0
}

const tolerance = 1e-5  // A value that's this near a whole number is taken for it.

// A variable that's been blamed before is likely to be near the trouble again.
fn Solver.urgency(self, variable: Size) -> F64 {
  @priorities[variable].weight * (@blame[variable] + 0.01)
}

// Splitting columns is the quick way to a solution, but splitting a sum rules out much more.
fn Solver.may_split_sums(self) -> Bool { @is_restart }

// Returns a variable that isn't a whole number yet.
fn Solver.variable_to_split(self) -> Size? {
  var best: Size? = none, best_score = 0.0
  for variable in @simplex.basis {
    value = @simplex.values[variable]
    fraction = (value - value.round()).abs()
    is_sum = variable >= @column_count
    if fraction < tolerance or (is_sum and not @may_split_sums()) { continue }
    score = fraction * @urgency(variable)
    if score > best_score { (best, best_score) = (variable, score) }
  }

  best
}

// Returns a condition that holds a gate at 0, where it happens to be. The lessons then name the
// gate, in place of whatever else kept it there.
fn Solver.gate_to_shut(self, bounds: [Bounds]) -> Condition? {
  if not @may_split_sums() { return none }
  at_zero = @gates.filter(gate => is_ajar(bounds[gate]) and @simplex.values[gate] < tolerance)
  Condition {
    variable: try at_zero.max_by(variable => @urgency(variable)),
    is_upper: true,
    value: 0,
  }
}

// Says whether a gate could be either shut or open.
fn is_ajar(bounds: Bounds) -> Bool { bounds.low == 0 and bounds.high > 0 }

// Most columns end up at 0, so raising one settles much more than lowering it.
fn Solver.half_to_try(self, variable: Size, whole: Bounds) -> Condition? {
  value = @simplex.values[variable]
  lower = Condition {
    variable,
    is_upper: true,
    value: try value.floor().to_int(whole.low, whole.high - 1),
  }

  if variable < @column_count or value - value.floor() > 0.5 { lower.opposite() } else { lower }
}
