// Turns one of the simplex method's dead ends into a lesson, by finding the bounds to blame for it.
//
// This only proposes. Each lesson is confirmed by src/refutation.stet before it's returned.
import ./lessons { Condition, is_lesson }
import ./linear { Bounds, Term, is_solution, values_of }
import ./refutation

// Returns none if the proposed weights don't refute the bounds after all.
pub fn lesson_from(
  rows: [List<Term>],
  widest: [Bounds],
  bounds: [Bounds],
  proposed: [F64],
) -> List<Condition>? {
  claim if result is some(lesson) {
    is_lesson(rows, widest, lesson) and lessons.all_follow(lesson, bounds)
  }

  weights = whole_weights(proposed)
  lesson = conditions_to_blame(rows, widest, bounds, weights)
  var narrowed = copy widest
  for done, condition in lesson {
    invariant narrowed.size == widest.size and every columns: List<Int> {
      if is_solution(rows, widest, columns)
          and lessons.all_allow(lesson[..done], values_of(rows, columns)) {
        is_solution(rows, narrowed, columns)
      }
    }

    narrowed[condition.variable] = condition.narrow(narrowed[condition.variable])
  }

  if refutation.refutes(rows, narrowed, weights) { lesson } else { none }
}

// The rows, each times its weight, less their sums, add up to 0. The bounds keep that total below
// 0, so this widens those that matter least, for as long as it stays there, and returns the rest.
fn conditions_to_blame(
  rows: [List<Term>],
  widest: [Bounds],
  bounds: [Bounds],
  weights: [Int],
) -> List<Condition> {
  claim lessons.all_follow(result, bounds)

  var factors = List.filled(widest.size - rows.size, 0)
  for row, terms in rows {
    if weights[row] != 0 { refutation.add_row(edit factors, terms, weights[row]) }
  }

  factors.append(weights.map(weight => -weight))
  var narrowed = List<(i128, Condition)>()
  for variable, factor in factors {
    invariant every entry in narrowed { entry.1.follows_from(bounds) }

    is_upper = factor > 0
    (each, whole) = (bounds[variable], widest[variable])
    (value, room) = if is_upper {
      (each.high, whole.high - each.high)
    } else {
      (each.low, each.low - whole.low)
    }

    if factor != 0 and room > 0 {
      narrowed.push((i128(factor.abs()) * room, Condition { variable, is_upper, value }))
    }
  }

  narrowed.sort_by(((rise, _)) => rise)
  var total = refutation.greatest_sum(factors, bounds), blamed = List<Condition>()
  for (rise, condition) in narrowed {
    if total + rise < 0 { total += rise } else { blamed.push(condition) }
  }

  blamed.sorted_by(condition => -condition.variable)
}

// Any weights are safe to try, so these only have to keep the proportions.
fn whole_weights(weights: [F64]) -> List<Int> {
  largest = 1 << 36
  var heaviest = 0.0
  for weight in weights { heaviest = max(heaviest, weight.abs()) }

  weights.map(
    weight => (weight / heaviest * F64(largest)).round().to_int_clamped(-largest, largest)
  )
}
