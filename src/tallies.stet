// States the rules and the demands as bounds on sums over the choices that a pattern makes.
part proofs/tallies

import ./act { Act, Throw, Want }
import ./assignment
import ./choices { Choice, are_choices_for }
import ./demands
import ./linear { Bounds, Term, row_sum, weighted_sum }
import ./routes
import ./rules
import ./solver { Priority }
import ./theorems

// Only this many of the shortest durations get a tally, since an act with no limits has very many.
const tallied_durations = 4

// What a tally counts, where the planner has to know, and so how much a split on it would settle.
pub table Subject | priority: Priority {
  fewest_laps     | :low  // of the whole pattern, if each choice takes the fewest that it can
  most_laps       | :low
  passes          | :medium  // of one juggler, as are the next two
  thrown_laps     | :high
  caught_laps     | :high
  other           | :low
}

// It has a column for each choice, which is 1 if the pattern makes that choice, and otherwise 0.
pub data Tally {
  terms: List<Term>,
  bounds: Bounds,
  subject: Subject = :other,
  juggler: Size? = none,  // whose throws or catches it counts, if only one's
}

pub spec fn columns_for(choices: [Choice], throws: [Throw]) -> [Int] {
  choices.map(choice => if choice.is_made_by(throws) { 1 } else { 0 })
}

// The tally fits its subject, and every wanted completion is within its bounds.
pub spec fn Tally.is_sound(self, act: Act, choices: [Choice]) -> Bool {
  opaque
  @fits_subject(act, choices) and every throws: List<Throw> {
    if rules.is_wanted(act, throws) {
      linear.holds(@bounds, row_sum(@terms, columns_for(choices, throws)))
    }
  }
}

pub spec fn Tally.has_factors(self, factors: [Int]) -> Bool {
  every columns: List<Int> { row_sum(@terms, columns) == weighted_sum(factors, columns) }
}

// A tally that says it counts the pattern's laps does count them, and has the clubs as a bound.
pub spec fn Tally.fits_subject(self, act: Act, choices: [Choice]) -> Bool {
  match @subject {
    :fewest_laps => @has_factors(choices.map(choice => Int(choice.route.fewest_laps)))
      and @bounds.high == act.clubs
    :most_laps =>
      @has_factors(choices.map(choice => Int(choice.route.most_laps))) and @bounds.low == act.clubs
    :passes | :thrown_laps | :caught_laps | :other => true
  }
}

pub spec fn include_laps(tallies: [Tally]) -> Bool {
  tallies.any(each => each.subject is :fewest_laps)
    and tallies.any(each => each.subject is :most_laps)
}

// Returns the tallies that state the rules and the `want` lines.
pub fn all(act: Act, choices: [Choice]) -> List<Tally> {
  proved require are_choices_for(act, choices)
  claim include_laps(result)
  claim every each in result { each.is_sound(act, choices) }

  var tallies = of_laps(act, choices)
  for slot in 0..act.slot_count() {
    tallies.push(of_throws_from(act, choices, slot))
    tallies.push(of_landings_on(act, choices, slot))
  }

  for demand in act.demands {
    if demand.goal is :want(want) { tallies.push(of_want(act, choices, want)) }
  }

  tallies
}

spec fn is_in_range(act: Act, choices: [Choice], factors: [Int], low: Int?, high: Int?) -> Bool {
  every throws: List<Throw> {
    if rules.is_wanted(act, throws) {
      (if low is some(least) { least <= weighted_sum(factors, columns_for(choices, throws)) })
        and (if high is some(most) { weighted_sum(factors, columns_for(choices, throws)) <= most })
    }
  }
}

// A bound that's left out is as wide as the factors allow.
fn tally(act: Act, choices: [Choice], factors: [Int], low: Int?, high: Int?) -> Tally {
  proved require is_in_range(act, choices, factors, low, high)
  claim result.is_sound(act, choices) and result.has_factors(factors)
  claim (low is none or low == result.bounds.low) and (high is none or high == result.bounds.high)

  var terms = List<Term>(), least = 0, most = 0
  for column, factor in factors {
    invariant every columns: List<Int> {
      row_sum(terms, columns) == weighted_sum(factors[..column], columns)
    }

    invariant every throws: List<Throw> {
      least <= weighted_sum(factors[..column], columns_for(choices, throws)) <= most
    }

    if factor != 0 { terms.push(Term { column, factor }) }
    least += min(factor, 0)
    most += max(factor, 0)
  }

  Tally { terms, bounds: Bounds { low: low else least, high: high else most } }
}

fn one_if(condition: Bool) -> Int {
  if condition { 1 } else { 0 }
}

fn of_laps(act: Act, choices: [Choice]) -> List<Tally> {
  proved require are_choices_for(act, choices)
  claim include_laps(result)
  claim every each in result { each.is_sound(act, choices) }

  fewest = choices.map(choice => Int(choice.route.fewest_laps))
  most = choices.map(choice => Int(choice.route.most_laps))
  prove every throws: List<Throw> {
    if rules.is_wanted(act, throws) {
      weighted_sum(fewest, columns_for(choices, throws))
        <= act.clubs
        <= weighted_sum(most, columns_for(choices, throws))
    }
  } by {
    if rules.is_wanted(act, throws) { laps_bracket_clubs(act, choices, throws, []) }
  }

  [
    Tally { ..tally(act, choices, fewest, none, act.clubs), subject: :fewest_laps },
    Tally { ..tally(act, choices, most, act.clubs, none), subject: :most_laps },
  ]
}

fn of_throws_from(act: Act, choices: [Choice], slot: Size) -> Tally {
  proved require are_choices_for(act, choices) and slot < rules.slot_count(act)
  claim result.is_sound(act, choices)

  factors = choices.map(choice => one_if(choice.slot == slot))
  proof slot_throws_once(act, choices, factors, slot)
  Tally { ..tally(act, choices, factors, 1, 1), juggler: act.juggler_of(slot) }
}

fn of_landings_on(act: Act, choices: [Choice], slot: Size) -> Tally {
  proved require are_choices_for(act, choices) and slot < rules.slot_count(act)
  claim result.is_sound(act, choices)

  factors = choices.map(choice => one_if(choice.route.landing == slot))
  proof slot_is_landed_on_once(act, choices, factors, slot)
  Tally { ..tally(act, choices, factors, 1, 1), juggler: act.juggler_of(slot) }
}

fn of_want(act: Act, choices: [Choice], want: Want) -> Tally {
  proved require are_choices_for(act, choices)
  proved require any demand in act.demands { demand.goal == :want(want) }
  claim result.is_sound(act, choices)

  factors =
    choices.map(choice => one_if(demands.counts(act, want, choice.slot, choice.shortest_throw())))
  proof want_is_met(act, choices, factors, want)
  Tally { ..tally(act, choices, factors, want.fewest, want.most), juggler: want.juggler }
}

// For `together`, some pass has to go from the one side to the other.
pub fn of_crossings(act: Act, choices: [Choice], sides: [Bool]) -> Tally {
  proved require are_choices_for(act, choices) and rules.is_split(act, sides)
  proved require any demand in act.demands { demand.goal is :together }
  claim result.is_sound(act, choices)

  factors =
    choices.map(choice => one_if(sides[choice.thrower(act)] and not sides[choice.catcher(act)]))
  proof some_pass_leaves(act, choices, factors, sides)
  tally(act, choices, factors, 1, none)
}

// Most of these rule nothing out by their bounds, but they have to be whole numbers. When the
// demands call for half a club, half a pass or half a 4, the solver sees it here, without trying
// each place for it.
pub fn revealing(act: Act, choices: [Choice]) -> List<Tally> {
  proved require are_choices_for(act, choices)
  claim every each in result { each.is_sound(act, choices) }

  var durations = choices.map(choice => choice.duration(act)).sorted()
  durations.dedup()
  durations.truncate(tallied_durations)
  var tallies =
    durations.map(ticks => unbounded(act, choices, choice => one_if(choice.duration(act) == ticks)))
  for juggler in 0..act.jugglers.size {
    tallies.push(Tally { ..of_passes_by(act, choices, juggler), subject: :passes, juggler })
    for each in of_laps_and_durations(act, choices, juggler, durations) {
      tallies.push(Tally { ..each, juggler })
    }
  }

  tallies
}

fn of_passes_by(act: Act, choices: [Choice], juggler: Size) -> Tally {
  proved require are_choices_for(act, choices) and juggler < act.jugglers.size
  claim result.is_sound(act, choices)

  // Left to the wider splits, `together` would be met by half a pass from each juggler.
  if act.jugglers.size > 1 and act.demands.any(demand => demand.goal is :together) {
    return of_crossings(act, choices, List.filled_by(act.jugglers.size, other => other == juggler))
  }

  unbounded(
    act,
    choices,
    choice => one_if(choice.thrower(act) == juggler and choice.catcher(act) != juggler),
  )
}

// The laps that a juggler catches are the clubs that they start with.
fn of_laps_and_durations(
  act: Act,
  choices: [Choice],
  juggler: Size,
  durations: [Int],
) -> List<Tally> {
  claim every each in result { each.is_sound(act, choices) }

  thrown = unbounded(
    act,
    choices,
    choice => one_if(choice.thrower(act) == juggler) * choice.route.fewest_laps,
  )
  caught = unbounded(
    act,
    choices,
    choice => one_if(choice.catcher(act) == juggler) * choice.route.fewest_laps,
  )
  var tallies: List<Tally> = [
    Tally { ..thrown, subject: :thrown_laps },
    Tally { ..caught, subject: :caught_laps },
  ]
  for ticks in durations {
    tallies.push(
      unbounded(
        act,
        choices,
        choice => one_if(choice.thrower(act) == juggler and choice.duration(act) == ticks),
      )
    )
  }

  tallies
}

fn unbounded(act: Act, choices: [Choice], factor: fn(Choice) -> Int) -> Tally {
  claim result.is_sound(act, choices)

  tally(act, choices, choices.map(factor), none, none)
}
