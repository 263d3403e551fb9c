// What the solver has learned from its dead ends, so that it needn't go into them again.
//
// A lesson is a few conditions that no solution keeps all at once. The fewer they are, the more
// branches it rules out.
import ./linear { Bounds, Term, is_solution, values_of }

// A variable is at most some value, or else at least that value.
pub data Condition { variable: Size, is_upper: Bool, value: Int }

pub spec fn Condition.allows(self, values: [Int]) -> Bool {
  value = values.get(@variable) else 0
  if @is_upper { value <= @value } else { value >= @value }
}

pub spec fn all_allow(conditions: [Condition], values: [Int]) -> Bool {
  every condition in conditions { condition.allows(values) }
}

pub spec fn is_lesson(rows: [List<Term>], widest: [Bounds], conditions: [Condition]) -> Bool {
  every columns: List<Int> {
    if is_solution(rows, widest, columns) { not all_allow(conditions, values_of(rows, columns)) }
  }
}

pub spec fn Condition.follows_from(self, bounds: [Bounds]) -> Bool {
  @variable < bounds.size
    and if @is_upper { bounds[@variable].high <= @value } else { bounds[@variable].low >= @value }
}

pub spec fn all_follow(conditions: [Condition], bounds: [Bounds]) -> Bool {
  every condition in conditions { condition.follows_from(bounds) }
}

pub fn Condition.opposite(self) -> Condition {
  Condition {
    ..self,
    is_upper: not @is_upper,
    value: if @is_upper { @value + 1 } else { @value - 1 },
  }
}

// Says whether the bounds leave nothing beyond the condition.
pub fn Condition.is_kept_by(self, bounds: [Bounds]) -> Bool {
  claim result == @follows_from(bounds)

  if @is_upper { bounds[@variable].high <= @value } else { bounds[@variable].low >= @value }
}

pub fn Condition.narrow(self, bounds: Bounds) -> Bounds {
  if @is_upper {
    Bounds { ..bounds, high: min(bounds.high, @value) }
  } else {
    Bounds { ..bounds, low: max(bounds.low, @value) }
  }
}

pub fn Condition.implies(self, other: Condition) -> Bool {
  @variable == other.variable
    and @is_upper == other.is_upper
    and if @is_upper { @value <= other.value } else { @value >= other.value }
}

// Joins the lessons from the two halves of a split into one that doesn't depend on it.
pub fn joined(split: Condition, within: [Condition], beyond: [Condition]) -> List<Condition> {
  claim every values: List<Int> {
    if all_allow(result, values) { all_allow(within, values) or all_allow(beyond, values) }
  }

  claim every condition in result {
    (within.has(condition) and not split.implies(condition))
      or (beyond.has(condition) and not split.opposite().implies(condition))
  }

  rest = split.opposite()
  var conditions = within.filter(condition => not split.implies(condition))
    + beyond.filter(condition => not rest.implies(condition))

  // The last variables are sums, whose conditions are the likeliest to show that a lesson doesn't
  // apply.
  conditions.sort_by(condition => (-condition.variable, condition.is_upper, condition.value))
  conditions.dedup()
  conditions
}

// Returns a lesson whose conditions the bounds all keep, or else the shortest that they keep but
// for one that could go either way.
pub fn closest(known: [List<Condition>], bounds: [Bounds]) -> List<Condition>? {
  claim if result is some(lesson) {
    known.has(lesson) and lesson.count(condition => not condition.follows_from(bounds)) <= 1
  }

  var best: Size? = none
  for at, lesson in known {
    open = open_conditions(lesson, bounds) else continue
    if open == 0 { return lesson }
    if best is some(other) and known[other].size <= lesson.size { continue }
    best = at
  }

  known[try best]
}

// Counts the conditions that could go either way. Returns none if there are several, or if one is
// broken.
fn open_conditions(lesson: [Condition], bounds: [Bounds]) -> Size? {
  claim if result is some(count) {
    count == lesson.count(condition => not condition.follows_from(bounds)) and count <= 1
  }

  var count = 0
  for condition in lesson {
    if condition.is_kept_by(bounds) { continue }
    if count == 1 or condition.opposite().is_kept_by(bounds) { return none }
    count += 1
  }

  count
}
