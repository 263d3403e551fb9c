// What the solver has learned from its dead ends, so that it needn't go into them again.
//
// A lesson is a few limits that no solution keeps all at once. The fewer they are, the more
// branches it rules out.
import ./simplex { Bounds }

// A variable is at most some value, or else at least that value.
pub data Limit { variable: Size, is_upper: Bool, value: Int }

pub spec fn Limit.allows(self, values: [Int]) -> Bool {
  value = values.get(@variable) else 0
  if @is_upper { value <= @value } else { value >= @value }
}

pub spec fn all_allow(limits: [Limit], values: [Int]) -> Bool {
  every limit in limits { limit.allows(values) }
}

pub spec fn Limit.follows_from(self, bounds: [Bounds]) -> Bool {
  @variable < bounds.size
    and if @is_upper { bounds[@variable].high <= @value } else { bounds[@variable].low >= @value }
}

pub spec fn all_follow(limits: [Limit], bounds: [Bounds]) -> Bool {
  every limit in limits { limit.follows_from(bounds) }
}

pub fn Limit.opposite(self) -> Limit {
  Limit { ..self, is_upper: not @is_upper, value: if @is_upper { @value + 1 } else { @value - 1 } }
}

// Says whether the bounds leave nothing beyond the limit.
pub fn Limit.is_kept_by(self, bounds: [Bounds]) -> Bool {
  claim result == @follows_from(bounds)

  if @is_upper { bounds[@variable].high <= @value } else { bounds[@variable].low >= @value }
}

pub fn Limit.narrow(self, bounds: Bounds) -> Bounds {
  if @is_upper {
    Bounds { ..bounds, high: min(bounds.high, @value) }
  } else {
    Bounds { ..bounds, low: max(bounds.low, @value) }
  }
}

pub fn Limit.implies(self, other: Limit) -> Bool {
  @variable == other.variable
    and @is_upper == other.is_upper
    and if @is_upper { @value <= other.value } else { @value >= other.value }
}

// Joins the lessons from the two halves of a split into one that doesn't depend on it.
pub fn joined(split: Limit, within: [Limit], beyond: [Limit]) -> List<Limit> {
  claim every values: List<Int> {
    if all_allow(result, values) { all_allow(within, values) or all_allow(beyond, values) }
  }

  claim every limit in result {
    (within.has(limit) and not split.implies(limit))
      or (beyond.has(limit) and not split.opposite().implies(limit))
  }

  rest = split.opposite()
  var limits = within.filter(limit => not split.implies(limit))
    + beyond.filter(limit => not rest.implies(limit))

  // The last variables are sums, whose limits are the likeliest to show that a lesson doesn't
  // apply.
  limits.sort_by(limit => (-limit.variable, limit.is_upper, limit.value))
  limits.dedup()
  limits
}

// Returns a lesson whose limits the bounds all keep, or else the shortest that they keep but for
// one that could go either way.
pub fn closest(known: [List<Limit>], bounds: [Bounds]) -> List<Limit>? {
  claim if result is some(lesson) {
    known.has(lesson) and lesson.count(limit => not limit.follows_from(bounds)) <= 1
  }

  var best: Size? = none
  for at, lesson in known {
    open = open_limits(lesson, bounds) else continue
    if open == 0 { return lesson }
    if best is some(other) and known[other].size <= lesson.size { continue }
    best = at
  }

  known[try best]
}

// Counts the limits that could go either way. Returns none if there are several, or if one is
// broken.
fn open_limits(lesson: [Limit], bounds: [Bounds]) -> Size? {
  claim if result is some(count) {
    count == lesson.count(limit => not limit.follows_from(bounds)) and count <= 1
  }

  var count = 0
  for limit in lesson {
    if limit.is_kept_by(bounds) { continue }
    if count == 1 or limit.opposite().is_kept_by(bounds) { return none }
    count += 1
  }

  count
}
