// Looks for whole numbers that keep some weighted sums, and the numbers themselves, within bounds.
//
// This is branch and bound. The simplex method proposes, and each of its answers is checked in
// exact arithmetic, so a rounding error can only cost time.
part proofs/solver

import ./simplex { Bounds, Simplex, Term }

pub type Answer = solved(columns: List<Int>) | impossible | unknown

const first_patience = 5

// The variables are the columns, and then the rows' sums.
pub type Solver {
  pub readonly column_count: Size,
  pub readonly rows: List<List<Term>>,
  simplex: Simplex,
  failures: List<Size>,  // for each variable, how often a branch on it has failed at once
  patience: Int = 0,     // how many dead ends this try may meet
  dead_ends: Int = 0,    // how many it has met
}

pub spec fn row_sum(terms: [Term], columns: [Int]) -> Int {
  terms.sum(term => term.factor * (columns.get(term.column) else 0))
}

pub spec fn holds(bounds: Bounds, value: Int) -> Bool { bounds.low <= value <= bounds.high }

pub spec fn are_within(bounds: [Bounds], columns: [Int]) -> Bool {
  columns.size <= bounds.size and every column, value in columns { holds(bounds[column], value) }
}

pub spec fn is_solution(rows: [List<Term>], bounds: [Bounds], columns: [Int]) -> Bool {
  bounds.size == columns.size + rows.size
    and are_within(bounds, columns)
    and every row, terms in rows { holds(bounds[columns.size + row], row_sum(terms, columns)) }
}

// The same as a row's sum, with a factor for every column.
pub spec fn weighted_sum(factors: [Int], columns: [Int]) -> Int {
  last = factors.last() else return 0
  weighted_sum(factors[..factors.size - 1], columns) + last * (columns.get(factors.size - 1) else 0)
}

pub fn Solver.new(column_count: Size, rows: [List<Term>]) -> Solver {
  Solver {
    column_count,
    rows,
    simplex: Simplex.new(column_count, rows),
    failures: List.filled(column_count + rows.size, 0),
  }
}

// Takes bounds for each variable. If there's a limit on the tries, it gives up after that many.
pub fn Solver.solve(edit self, take bounds: List<Bounds>, most_tries: Int? = none) -> Answer {
  require bounds.size == @column_count + @rows.size
  claim @column_count == old @column_count and @rows == old @rows
  claim if result is :impossible {
    every columns: List<Int> { not is_solution(@rows, old bounds, columns) }
  }

  if bounds.any(each => each.low > each.high) { return :impossible }

  // A poor first split can double all the work below it, so a long search starts over, with more
  // patience and with what it has learned of the failures.
  @patience = first_patience
  var tries = 0
  while tries != most_tries {
    tries += 1
    @dead_ends = 0
    answer = @branch(edit bounds, none)
    if answer is not :unknown { return answer }
    if @dead_ends <= @patience { break }
    @patience += @patience / 5
    for edit count in @failures { count /= 2 }
  }

  // Whatever rounding error spoiled this answer would spoil the next ones too.
  @simplex.start_afresh()
  :unknown
}

// `narrowed` is the variable whose bounds the caller has just narrowed.
fn Solver.branch(edit self, edit bounds: List<Bounds>, narrowed: Size?) -> Answer {
  require bounds.size == @column_count + @rows.size
  claim @column_count == old @column_count and @rows == old @rows and bounds == old bounds
  claim if result is :impossible {
    every columns: List<Int> { not is_solution(@rows, bounds, columns) }
  }

  if @dead_ends > @patience { return :unknown }
  match @simplex.solve(bounds) {
    :in_bounds => {}
    :gave_up => return :unknown
    :out_of_bounds(weights) => {
      @dead_ends += 1
      if narrowed is some(variable) { @failures[variable] += 1 }
      return if refutes(@rows, bounds, whole_weights(weights)) { :impossible } else { :unknown }
    }
  }

  variable = @variable_to_split() else return @rounded(bounds)
  (whole, value) = (bounds[variable], @simplex.values[variable])
  below = value.floor().to_int(whole.low, whole.high - 1) else return :unknown
  var halves = [Bounds { ..whole, high: below }, Bounds { ..whole, low: below + 1 }]

  // Most columns end up at 0, so raising one settles much more than lowering it.
  if variable < @column_count or value - value.floor() > 0.5 { halves.reverse() }
  bounds[variable] = halves[0]
  var answer = @branch(edit bounds, variable)
  if answer is :impossible {
    bounds[variable] = halves[1]
    answer = @branch(edit bounds, variable)
  }

  bounds[variable] = whole
  answer
}

// Returns a variable that isn't a whole number yet. One that has failed before is likely to be near
// the trouble again. Splitting columns is the quick way to a solution, so the first try does that,
// but splitting a sum rules out much more.
fn Solver.variable_to_split(self) -> Size? {
  var best: Size? = none, best_score = 0.0
  for variable in @simplex.basis {
    value = @simplex.values[variable]
    fraction = (value - value.round()).abs()
    is_sum = variable >= @column_count
    if fraction < 1e-5 or (is_sum and @patience == first_patience) { continue }
    reach = if is_sum { 10.0 } else { 1.0 }
    score = fraction * reach * (F64(@failures[variable]) + 0.01)
    if score > best_score { (best, best_score) = (variable, score) }
  }

  best
}

fn Solver.rounded(self, bounds: [Bounds]) -> Answer {
  claim result is not :impossible

  var columns = List<Int>()
  for column, each in bounds[..@column_count] {
    columns.push(@simplex.values[column].round().to_int(each.low, each.high) else return :unknown)
  }

  for row, terms in @rows {
    each = bounds[@column_count + row]
    sum = terms.sum(term => term.factor * columns[term.column])
    if sum < each.low or sum > each.high { return :unknown }
  }

  :solved(columns)
}

// Any weights are safe to try, so these only have to keep the proportions.
fn whole_weights(weights: [F64]) -> List<Int> {
  largest = 1 << 36
  var heaviest = 0.0
  for weight in weights { heaviest = max(heaviest, weight.abs()) }

  weights.map(
    weight => (weight / heaviest * F64(largest)).round().to_int_clamped(-largest, largest)
  )
}

// Adds up the rows, each times its weight. There's no solution if the rows' bounds need that total
// to be more than the columns' bounds let it be.
fn refutes(rows: [List<Term>], bounds: [Bounds], weights: [Int]) -> Bool {
  require bounds.size >= rows.size
  claim if result {
    every columns: List<Int> { not is_solution(rows, bounds, columns) }
  }

  var factors = List.filled(bounds.size - rows.size, 0), needed: i128 = 0
  for row, terms in rows {
    // The rows so far hold for any solution, and so does their total.
    invariant every columns: List<Int> {
      if is_solution(rows, bounds, columns) { needed <= weighted_sum(factors, columns) }
    }

    weight = weights[row]
    if weight == 0 { continue }
    each = bounds[factors.size + row]
    needed += i128(weight) * if weight > 0 { each.low } else { each.high }
    add_row(edit factors, terms, weight)
  }

  greatest_sum(factors, bounds) < needed
}

fn add_row(edit factors: List<Int>, terms: [Term], weight: Int) {
  claim factors.size == (old factors).size
  claim every columns: List<Int> {
    weighted_sum(factors, columns)
      == weighted_sum(old factors, columns) + weight * row_sum(terms, columns)
  }

  for term in terms {
    spec before = factors
    factors[term.column] += weight * term.factor
    proof one_factor_grows(before, factors, term.column, weight * term.factor, factors.size)
  }
}

fn greatest_sum(factors: [Int], bounds: [Bounds]) -> i128 {
  require factors.size <= bounds.size
  claim every columns: List<Int> {
    if are_within(bounds, columns) and columns.size == factors.size {
      weighted_sum(factors, columns) <= result
    }
  }

  var most: i128 = 0
  for column, factor in factors {
    most += i128(factor) * if factor > 0 { bounds[column].high } else { bounds[column].low }
  }

  most
}
