// Why adding a row's terms to the factors adds the row's sum to their weighted sum.
part of refutation

proof fn one_factor_grows(before: [Int], after: [Int], at: Int, growth: Int, end: Int) {
  require 0 <= at < before.size, 0 <= end <= before.size, after.size == before.size
  require every column in 0..before.size {
    after[column] == before[column] + if column == at { growth } else { 0 }
  }

  claim every columns: List<Int> {
    weighted_sum(after[..end], columns)
      == weighted_sum(before[..end], columns)
        + if at < end { growth * (columns.get(at) else 0) } else { 0 }
  }

  if end > 0 { one_factor_grows(before, after, at, growth, end - 1) }
}
