// Why every wanted completion is within each tally's bounds.
part of tallies

// Each choice that the throws make is worth the amount for its slot.
spec fn worth(choices: [Choice], throws: [Throw], amounts: [Int]) -> Int {
  choices.sum(choice => if choice.is_made_by(throws) { amounts.get(choice.slot) else 0 } else { 0 })
}

proof fn last_amount_adds(choices: [Choice], throws: [Throw], amounts: [Int]) {
  require 0 < amounts.size <= throws.size

  spec slot = amounts.size - 1
  claim worth(choices, throws, amounts)
    == worth(choices, throws, amounts[..slot])
      + amounts[slot] * choices.count(choice => choice.covers(slot, throws[slot]))

  if choices.size > 0 {
    last_amount_adds(choices[..choices.size - 1], throws, amounts)
  }
}

// A completion makes one choice in each slot.
proof fn worth_is_total(act: Act, choices: [Choice], throws: [Throw], amounts: [Int]) {
  require are_choices_for(act, choices),
    rules.is_completion(act, throws),
    amounts.size <= throws.size
  claim worth(choices, throws, amounts) == amounts.sum()

  if amounts.size == 0 { return }
  slot = amounts.size - 1
  theorems.completion_lands_apart(act, throws)
  prove routes.is_useful(act, slot, throws[slot])
  last_amount_adds(choices, throws, amounts)
  worth_is_total(act, choices, throws, amounts[..slot])
}

spec fn stand_for(choices: [Choice], throws: [Throw], factors: [Int], amounts: [Int]) -> Bool {
  factors.size == choices.size and amounts.size == throws.size and every column, choice in choices {
    if choice.is_made_by(throws) { factors[column] == amounts[choice.slot] }
  }
}

proof fn sum_is_worth(
  choices: [Choice],
  throws: [Throw],
  factors: [Int],
  amounts: [Int],
  end: Int,
) {
  require stand_for(choices, throws, factors, amounts), 0 <= end <= choices.size
  claim weighted_sum(factors[..end], columns_for(choices, throws))
    == worth(choices[..end], throws, amounts)

  if end > 0 { sum_is_worth(choices, throws, factors, amounts, end - 1) }
}

// So a sum over the choices is a sum over the slots.
proof fn sum_by_slots(
  act: Act,
  choices: [Choice],
  throws: [Throw],
  factors: [Int],
  amounts: [Int],
) {
  require are_choices_for(act, choices), rules.is_completion(act, throws)
  require stand_for(choices, throws, factors, amounts)
  claim weighted_sum(factors, columns_for(choices, throws)) == amounts.sum()

  sum_is_worth(choices, throws, factors, amounts, choices.size)
  worth_is_total(act, choices, throws, amounts)
}

proof fn one_place_counts(size: Int, at: Int) {
  require size >= 0
  claim range_list(0, size).map(each => if each == at { 1 } else { 0 }).sum()
    == if 0 <= at < size { 1 } else { 0 }

  if size > 0 { one_place_counts(size - 1, at) }
}

proof fn slot_throws_once(act: Act, choices: [Choice], factors: [Int], slot: Int) {
  require are_choices_for(act, choices),
    0 <= slot < rules.slot_count(act),
    factors.size == choices.size
  require every column, choice in choices {
    factors[column] == if choice.slot == slot { 1 } else { 0 }
  }

  claim is_in_range(act, choices, factors, 1, 1)

  prove every throws: List<Throw> {
    if rules.is_wanted(act, throws) { weighted_sum(factors, columns_for(choices, throws)) == 1 }
  } by {
    if rules.is_wanted(act, throws) {
      amounts = range_list(0, throws.size).map(each => if each == slot { 1 } else { 0 })
      sum_by_slots(act, choices, throws, factors, amounts)
      one_place_counts(throws.size, slot)
    }
  }
}

proof fn slot_is_landed_on_once(act: Act, choices: [Choice], factors: [Int], slot: Int) {
  require are_choices_for(act, choices),
    0 <= slot < rules.slot_count(act),
    factors.size == choices.size
  require every column, choice in choices {
    factors[column] == if choice.route.landing == slot { 1 } else { 0 }
  }

  claim is_in_range(act, choices, factors, 1, 1)

  prove every throws: List<Throw> {
    if rules.is_wanted(act, throws) { weighted_sum(factors, columns_for(choices, throws)) == 1 }
  } by {
    if rules.is_wanted(act, throws) {
      theorems.completion_lands_apart(act, throws)
      pigeonhole_in_range(throws, throw => throw.landing, 0, throws.size)
      if throws.find_where(throw => throw.landing == slot) is some(source) {
        amounts = range_list(0, throws.size).map(each => if each == source { 1 } else { 0 })
        sum_by_slots(act, choices, throws, factors, amounts)
      }
    }
  }
}

proof fn want_is_met(act: Act, choices: [Choice], factors: [Int], want: Want) {
  require are_choices_for(act, choices), factors.size == choices.size
  require any demand in act.demands { demand.goal == :want(want) }
  require every column, choice in choices {
    factors[column]
      == if rules.is_counted(act, want, choice.slot, Throw {
        landing: choice.route.landing,
        laps: choice.route.fewest_laps,
      }) {
        1
      } else {
        0
      }
  }

  claim is_in_range(act, choices, factors, want.fewest, want.most)

  prove every choice in choices { choice.is_undivided_by(act, want) }
  prove every throws: List<Throw> {
    if rules.is_wanted(act, throws) {
      weighted_sum(factors, columns_for(choices, throws))
        == range_list(0, throws.size).count(slot => rules.is_counted(act, want, slot, throws[slot]))
    }
  } by {
    if rules.is_wanted(act, throws) {
      amounts = range_list(0, throws.size)
        .map(slot => if rules.is_counted(act, want, slot, throws[slot]) { 1 } else { 0 })
      sum_by_slots(act, choices, throws, factors, amounts)
    }
  }
}

spec fn side_of(act: Act, sides: [Bool], slot: Int) -> Int {
  if sides.get(rules.owner(act, slot)) == true { 1 } else { 0 }
}

spec fn leavers(act: Act, sides: [Bool], throws: [Throw]) -> [Int] {
  range_list(0, throws.size)
    .map(slot => max(side_of(act, sides, slot) - side_of(act, sides, throws[slot].landing), 0))
}

proof fn some_pass_leaves(act: Act, choices: [Choice], factors: [Int], sides: [Bool]) {
  require are_choices_for(act, choices), rules.is_split(act, sides), factors.size == choices.size
  require any demand in act.demands { demand.goal is :together }
  require every column, choice in choices {
    factors[column]
      == max(side_of(act, sides, choice.slot) - side_of(act, sides, choice.route.landing), 0)
  }

  claim is_in_range(act, choices, factors, 1, none)

  prove every throws: List<Throw> {
    if rules.is_wanted(act, throws) { weighted_sum(factors, columns_for(choices, throws)) >= 1 }
  } by {
    if rules.is_wanted(act, throws) {
      sum_by_slots(act, choices, throws, factors, leavers(act, sides, throws))
      crossing_is_paid_back(act, sides, throws)
    }
  }
}

// A side is thrown as many clubs as it throws. So if a pass crosses either way, one leaves it.
proof fn crossing_is_paid_back(act: Act, sides: [Bool], throws: [Throw]) {
  require rules.is_completion(act, throws), sides.size == act.jugglers.size
  require rules.has_crossing(act, sides, throws)
  claim leavers(act, sides, throws).sum() >= 1

  theorems.completion_lands_apart(act, throws)
  weights = range_list(0, throws.size).map(slot => side_of(act, sides, slot))
  landings = throws.map(throw => Int(throw.landing))
  assignment.weighs_the_same(landings, weights)
  crossings_add_up(act, sides, throws, weights, landings, throws.size)
}

proof fn crossings_add_up(
  act: Act,
  sides: [Bool],
  throws: [Throw],
  weights: [Int],
  landings: [Int],
  end: Int,
) {
  require 0 <= end <= throws.size,
    weights.size == landings.size == throws.size,
    sides.size == act.jugglers.size
  require every slot, throw in throws {
    weights[slot] == side_of(act, sides, slot)
      and landings[slot] == throw.landing
      and throw.landing < throws.size
  }

  spec gain = landings[..end].sum(slot => weights.get(slot) else 0)
    - range_list(0, end).sum(slot => weights.get(slot) else 0)
  claim 2 * leavers(act, sides, throws)[..end].sum() + gain
    >= if rules.has_crossing(act, sides, throws[..end]) { 1 } else { 0 }

  if end > 0 {
    crossings_add_up(act, sides, throws, weights, landings, end - 1)
  }
}

// How many laps the path takes beyond the fewest that its choices could.
pub spec fn laps_over_fewest(choices: [Choice], path: [Throw]) -> Int {
  choices.sum(choice => if choice.is_made_by(path) {
    path[choice.slot].laps - choice.route.fewest_laps
  } else {
    0
  })
}

pub spec fn laps_under_most(choices: [Choice], path: [Throw]) -> Int {
  choices.sum(choice => if choice.is_made_by(path) {
    choice.route.most_laps - path[choice.slot].laps
  } else {
    0
  })
}

pub proof fn laps_bracket_clubs(act: Act, choices: [Choice], throws: [Throw], path: [Throw]) {
  require are_choices_for(act, choices), rules.is_completion(act, throws), path.is_prefix_of(throws)

  spec columns = columns_for(choices, throws)
  claim weighted_sum(choices.map(choice => Int(choice.route.fewest_laps)), columns)
      + laps_over_fewest(choices, path)
    <= act.clubs
  claim weighted_sum(choices.map(choice => Int(choice.route.most_laps)), columns)
      - laps_under_most(choices, path)
    >= act.clubs

  theorems.completion_lands_apart(act, throws)
  laps_bracket_worth(choices, throws, path, choices.size)
  worth_is_total(act, choices, throws, throws.map(throw => Int(throw.laps)))
}

proof fn laps_bracket_worth(choices: [Choice], throws: [Throw], path: [Throw], end: Int) {
  require path.is_prefix_of(throws), 0 <= end <= choices.size

  spec columns = columns_for(choices, throws)
  spec laps = worth(choices[..end], throws, throws.map(throw => Int(throw.laps)))
  claim weighted_sum(choices.map(choice => Int(choice.route.fewest_laps))[..end], columns)
      + laps_over_fewest(choices[..end], path)
    <= laps
  claim weighted_sum(choices.map(choice => Int(choice.route.most_laps))[..end], columns)
      - laps_under_most(choices[..end], path)
    >= laps

  if end > 0 { laps_bracket_worth(choices, throws, path, end - 1) }
}
