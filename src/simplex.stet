// Looks for real numbers that keep some weighted sums, and the numbers themselves, within bounds.
//
// This is the dual simplex method, and each call starts from where the last one ended, so a small
// change to the bounds takes only a few pivots. It uses floats, so its answers are only proposals.
import random
import ./linear { Bounds, Term }

// With `out_of_bounds`, the rows' bounds, times these weights, add up to more than the columns
// can give.
pub type Outcome = in_bounds | out_of_bounds(weights: List<F64>) | gave_up

const tolerance = 1e-6       // A value may be this far out of bounds.
const smallest_pivot = 1e-5  // Dividing by less would magnify rounding errors.
const noise = 1e-11          // Less than this is taken for 0.

// Rounding errors build up, so it starts afresh after this many pivots for each row.
const pivots_per_row = 200

data Entry { row: Size, factor: F64 }

// The variables are the columns, and then the rows' sums. Each row is an equation, which says that
// its sum less its terms is 0. The basis is the variables that those are solved for, and every
// other variable stays at one of its bounds.
pub type Simplex {
  rows: List<List<Term>>,
  entries: List<List<Entry>>,  // for each variable, its factors in the equations
  pub readonly values: List<F64> = [],
  pub readonly basis: List<Size> = [],
  is_basic: List<Bool> = [],
  inverse: List<List<F64>> = [],  // for each of the basis, the mix of equations that solves for it
  norms: List<F64> = [],          // for each mix, the sum of its squares
  pivots_left: Int = 0,
  rng: random.Rng = random.new(0),
}

pub fn Simplex.new(column_count: Size, rows: [List<Term>]) -> Simplex {
  var entries = List.filled(column_count, List<Entry>())
  for row, terms in rows {
    for term in terms {
      entries[term.column].push(Entry { row, factor: -F64(term.factor) })
    }

    entries.push([Entry { row, factor: 1.0 }])
  }

  Simplex { rows, entries }
}

fn Simplex.column_count(self) -> Size { @entries.size - @rows.size }

// Forgets where the last call ended, and so its rounding errors.
pub fn Simplex.start_afresh(edit self) {
  (column_count, row_count) = (@column_count(), @rows.size)
  @values = List.filled(@entries.size, 0.0)
  @basis = List.filled_by(row_count, row => Size(column_count + row))
  @is_basic = List.filled_by(@entries.size, variable => variable >= column_count)
  @inverse = List.filled(row_count, List.filled(row_count, 0.0))
  for row in 0..row_count { @inverse[row][row] = 1.0 }
  @norms = List.filled(row_count, 1.0)
  @pivots_left = 2 * pivots_per_row * (row_count + 1)
}

// Takes bounds for each variable, none of them empty.
pub fn Simplex.solve(edit self, bounds: [Bounds]) -> Outcome {
  require bounds.size == @entries.size

  if @pivots_left < pivots_per_row * (@rows.size + 1) { @start_afresh() }
  @move_to_bounds(bounds)

  // Any costs would do, but equal ones would let the pivots go round in circles. With the sums
  // nearly free to move, it tends to change few columns.
  var costs = List<F64>()
  for variable in 0..bounds.size {
    costs.push(if variable < @column_count() { 1.0 + @rng.float() } else { 0.01 * @rng.float() })
  }

  while @worst_place(bounds) is some(place) {
    if @pivots_left == 0 { return :gave_up }
    @pivots_left -= 1
    leaving = @basis[place]
    (low, high) = (F64(bounds[leaving].low), F64(bounds[leaving].high))
    (target, sign) = if @values[leaving] < low { (low, 1.0) } else { (high, -1.0) }
    weights = @inverse[place].map(weight => sign * weight)
    gains = @gains(bounds, weights)
    entering = cheapest(costs, gains) else return :out_of_bounds(weights)
    price = (costs[entering] + tolerance) / gains[entering]
    for variable, gain in gains { costs[variable] = max(costs[variable] - price * gain, 0.0) }
    costs[leaving] = price
    @pivot(place, entering, target)
  }

  :in_bounds
}

fn Simplex.move_to_bounds(edit self, bounds: [Bounds]) {
  for variable, each in bounds {
    (low, high, value) = (F64(each.low), F64(each.high), @values[variable])
    if @is_basic[variable] or value == low or value == high { continue }
    nearest = if value - low <= high - value { low } else { high }
    @move_basis(@effects(variable), nearest - value)
    @values[variable] = nearest
  }
}

// Returns how far each of the basis falls when this variable rises by 1.
fn Simplex.effects(self, variable: Size) -> List<F64> {
  @inverse.map(mix => @entries[variable].sum(entry => mix[entry.row] * entry.factor))
}

fn Simplex.move_basis(edit self, effects: [F64], rise: F64) {
  for place, effect in effects { @values[@basis[place]] -= effect * rise }
}

// Returns the place in the basis whose variable is farthest out of bounds, by the steepest edge.
fn Simplex.worst_place(self, bounds: [Bounds]) -> Size? {
  var worst: Size? = none, worst_score = 0.0
  for place, variable in @basis {
    value = @values[variable]
    excess = max(F64(bounds[variable].low) - value, value - F64(bounds[variable].high))
    if excess <= tolerance { continue }
    score = excess * excess / max(@norms[place], noise)
    if score > worst_score { (worst, worst_score) = (place, score) }
  }

  worst
}

// Returns how much each variable would help the leaving one, for each step away from its bound.
fn Simplex.gains(self, bounds: [Bounds], weights: [F64]) -> List<F64> {
  var gains = List.filled(bounds.size, 0.0)
  for row, weight in weights {
    if weight.abs() < noise { continue }
    gains[@column_count() + row] = -weight
    for term in @rows[row] { gains[term.column] += weight * F64(term.factor) }
  }

  for variable, each in bounds {
    if @is_basic[variable] or each.low == each.high {
      gains[variable] = 0.0
    } else if @values[variable] != F64(each.low) {
      gains[variable] = -gains[variable]
    }
  }

  gains
}

// Returns the variable that helps at the lowest cost, if any helps. A larger gain wins a tie.
fn cheapest(costs: [F64], gains: [F64]) -> Size? {
  var best: Size? = none, best_price = F64.infinity()
  for variable, gain in gains {
    if gain > smallest_pivot and costs[variable] + tolerance < best_price * gain {
      (best, best_price) = (variable, (costs[variable] + tolerance) / gain)
    }
  }

  best
}

// Moves the entering variable until the one at this place reaches its target, and swaps them.
fn Simplex.pivot(edit self, place: Size, entering: Size, target: F64) {
  leaving = @basis[place]
  effects = @effects(entering)
  rise = (@values[leaving] - target) / effects[place]
  @move_basis(effects, rise)
  @values[entering] += rise
  @values[leaving] = target
  @basis[place] = entering
  (@is_basic[entering], @is_basic[leaving]) = (true, false)

  // Most of a mix is 0.
  var scaled = List<Entry>()
  for row, edit weight in @inverse[place] {
    weight = if weight.abs() < noise { 0.0 } else { weight / effects[place] }
    if weight != 0.0 { scaled.push(Entry { row, factor: weight }) }
  }

  @norms[place] = scaled.sum(entry => entry.factor * entry.factor)
  for other, effect in effects {
    if other == place or effect.abs() < noise { continue }
    edit mix = @inverse[other]
    var overlap = 0.0
    for entry in scaled {
      overlap += mix[entry.row] * entry.factor
      mix[entry.row] -= effect * entry.factor
    }

    @norms[other] += effect * (effect * @norms[place] - 2.0 * overlap)
  }
}
