// Checks, in exact arithmetic, that a mix of a system's rows leaves it no solution.
part proofs/refutation

import ./linear { Bounds, Term, are_within, is_solution, row_sum, weighted_sum }

// Adds up the rows, each times its weight. There's no solution if the rows' bounds need that total
// to be more than the columns' bounds let it be.
pub fn refutes(rows: [List<Term>], bounds: [Bounds], weights: [Int]) -> Bool {
  require bounds.size >= rows.size
  claim if result {
    every columns: List<Int> { not is_solution(rows, bounds, columns) }
  }

  var factors = List.filled(bounds.size - rows.size, 0), needed: i128 = 0
  for row, terms in rows {
    // The rows so far hold for any solution, and so does their total.
    invariant every columns: List<Int> {
      if is_solution(rows, bounds, columns) { needed <= weighted_sum(factors, columns) }
    }

    weight = weights[row]
    if weight == 0 { continue }
    each = bounds[factors.size + row]
    needed += i128(weight) * if weight > 0 { each.low } else { each.high }
    add_row(edit factors, terms, weight)
  }

  greatest_sum(factors, bounds) < needed
}

pub fn add_row(edit factors: List<Int>, terms: [Term], weight: Int) {
  claim factors.size == (old factors).size
  claim every columns: List<Int> {
    weighted_sum(factors, columns)
      == weighted_sum(old factors, columns) + weight * row_sum(terms, columns)
  }

  for term in terms {
    spec before = factors
    factors[term.column] += weight * term.factor
    proof one_factor_grows(before, factors, term.column, weight * term.factor, factors.size)
  }
}

pub fn greatest_sum(factors: [Int], bounds: [Bounds]) -> i128 {
  require factors.size <= bounds.size
  claim every columns: List<Int> {
    if are_within(bounds, columns) and columns.size == factors.size {
      weighted_sum(factors, columns) <= result
    }
  }

  var most: i128 = 0
  for column, factor in factors {
    most += i128(factor) * if factor > 0 { bounds[column].high } else { bounds[column].low }
  }

  most
}
