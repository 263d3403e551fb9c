// Tells the coach why an act has no completion.
import ./act { Act, Limits, Throw }
import ./beats
import ./lookahead { Lookahead }
import ./planner { Planner }
import ./routes { Route }
import ./rules
import ./search { Search }

pub fn explain(act: Act) -> Text {
  proved require every throws: List<Throw> { not rules.is_wanted(act, throws) }

  count = demands_to_fail(act)
  if count == 0 { return why_nothing_fits(with_first_demands(act, 0)) }
  others = if count > 1 { " along with the `want` and `together` lines above it" } else { "" }
  "line {act.demands[count - 1].line} can't be met{others}"
}

fn with_first_demands(act: Act, count: Size) -> Act { Act { ..act, demands: act.demands[..count] } }

// Returns how many of the demands, from the top, it takes to leave no completion. A demand only
// takes completions away, so this can bisect.
fn demands_to_fail(act: Act) -> Size {
  proved require every throws: List<Throw> { not rules.is_wanted(act, throws) }
  claim result <= act.demands.size
    and every throws: List<Throw> { not rules.is_wanted(with_first_demands(act, result), throws) }

  var low: Size = 0, high: Size = act.demands.size
  while low < high {
    invariant low <= high <= act.demands.size
      and every throws: List<Throw> { not rules.is_wanted(with_first_demands(act, high), throws) }

    middle = (low + high) / 2
    if has_completion(with_first_demands(act, middle)) { low = middle + 1 } else { high = middle }
  }

  low
}

// The planner may take any completion, which is much quicker than finding the first in order.
fn has_completion(act: Act) -> Bool {
  claim every throws: List<Throw> {
    if rules.is_wanted(act, throws) { result }
  }

  var planner = Planner.of(act)
  if edit planner is some(ahead) and ahead.can_finish([]) is some(answer) { return answer }

  var search = Search.new(act)
  search.next() is not none
}

// Returns the most specific reason that it can find.
fn why_nothing_fits(act: Act) -> Text {
  proved require every throws: List<Throw> { not rules.is_completion(act, throws) }

  open_routes = routes.all(act)
  if open_routes.find_where(slot_routes => slot_routes.is_empty()) is some(slot) {
    return why_no_throw_fits(act, slot)
  }

  collision(act, open_routes) else starved_slot(act, open_routes) else wrong_clubs(act, open_routes)
}

fn slot_name(act: Act, slot: Size) -> Text {
  "{act.jugglers[act.juggler_of(slot)].name}'s throw {act.beat_of(slot) + 1}"
}

fn why_no_throw_fits(act: Act, slot: Size) -> Text {
  var unlimited = copy act
  for edit juggler in unlimited.jugglers { juggler.limits = Limits {} }
  wish = act.wish(slot)
  place = slot_name(act, slot)
  if not routes.from_slot(unlimited, slot).is_empty() {
    if wish.duration is none { return "the limits leave nothing for {place}" }
    return "{place} is fixed, but the limits don't allow it"
  }

  if wish.duration == 0 {
    return "{place} is a 0, which is an empty hand and can't be passed"
  }

  :only(index) = wish.target else return "{place} doesn't land on a partner's beat"
  catcher = act.jugglers[index]
  gap = catcher.offset - act.jugglers[act.juggler_of(slot)].offset
  fraction = gap.floor_mod(act.ticks_per_beat)
  extra = if fraction == 0 { "" } else { " plus {beats.text(fraction, act.ticks_per_beat)}" }
  "{place} misses {catcher.name}'s beats: it has to last a whole number of beats{extra}"
}

fn collision(act: Act, open_routes: [List<Route>]) -> Text? {
  var feeders = Map<Size, Size>()
  for slot, slot_routes in open_routes {
    [route] = slot_routes else continue
    if feeders.get(route.landing) is some(other) {
      (first, second) = (slot_name(act, other), slot_name(act, slot))
      return if is_empty_hand(open_routes, slot) {
        "{first} would land on {second}, which is an empty hand"
      } else if is_empty_hand(open_routes, other) {
        "{second} would land on {first}, which is an empty hand"
      } else {
        "{first} and {second} would both land on {slot_name(act, route.landing)}"
      }
    }

    feeders[route.landing] = slot
  }

  none
}

// Says whether the slot can only be a 0.
fn is_empty_hand(open_routes: [List<Route>], slot: Size) -> Bool {
  open_routes[slot] == [Route { landing: slot, fewest_laps: 0, most_laps: 0 }]
}

fn starved_slot(act: Act, open_routes: [List<Route>]) -> Text? {
  var is_fed = List.filled(open_routes.size, false)
  for slot_routes in open_routes {
    for route in slot_routes { is_fed[route.landing] = true }
  }

  "no throw can bring a club for {slot_name(act, try is_fed.find(false))}"
}

// Routes leave out laps beyond the act's clubs, so `most` is only exact if it's below them.
fn wrong_clubs(act: Act, open_routes: [List<Route>]) -> Text {
  var lookahead = Lookahead.new(open_routes)
  (fewest, most) = lookahead.lap_range()
    else return "however the blanks are filled, two throws land in the same slot"

  if act.clubs < fewest {
    "these throws and limits need at least {fewest} clubs, not {act.clubs}"
  } else if act.clubs > most {
    "these throws and limits keep up at most {most.with_noun("club", "clubs")}, not {act.clubs}"
  } else if fewest == 0 {
    // Every hand may be empty, which says nothing about any real number of clubs below this one.
    "these throws and limits work with more clubs, but not with {act.clubs}"
  } else {
    "these throws and limits work with fewer clubs and with more, but not with {act.clubs}"
  }
}
