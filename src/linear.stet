// Says what it takes to solve a system of sums, in which each row is a weighted sum of the columns.
//
// The variables are the columns, and then the rows' sums. A solution gives each column a whole
// number, and keeps every variable within its bounds.

pub data Term { column: Size, factor: Int }
pub data Bounds { low: Int, high: Int }

pub spec fn row_sum(terms: [Term], columns: [Int]) -> Int {
  terms.sum(term => term.factor * (columns.get(term.column) else 0))
}

pub spec fn holds(bounds: Bounds, value: Int) -> Bool { bounds.low <= value <= bounds.high }

pub spec fn are_within(bounds: [Bounds], columns: [Int]) -> Bool {
  columns.size <= bounds.size and every column, value in columns { holds(bounds[column], value) }
}

pub spec fn are_narrower(bounds: [Bounds], widest: [Bounds]) -> Bool {
  bounds.size == widest.size and every variable, each in bounds {
    widest[variable].low <= each.low and each.high <= widest[variable].high
  }
}

pub spec fn is_solution(rows: [List<Term>], bounds: [Bounds], columns: [Int]) -> Bool {
  bounds.size == columns.size + rows.size
    and are_within(bounds, columns)
    and every row, terms in rows { holds(bounds[columns.size + row], row_sum(terms, columns)) }
}

pub spec fn values_of(rows: [List<Term>], columns: [Int]) -> [Int] {
  columns + rows.map(terms => row_sum(terms, columns))
}

// The same as a row's sum, with a factor for every column.
pub spec fn weighted_sum(factors: [Int], columns: [Int]) -> Int {
  last = factors.last() else return 0
  weighted_sum(factors[..factors.size - 1], columns) + last * (columns.get(factors.size - 1) else 0)
}
