// Decides what the coach is shown: every completion, or with `--distinct`, each pattern once.
//
// Only proofs see `shown`, which is the completions that have been printed.
part proofs/listing

import ./act { Act, Throw }
import ./order
import ./rotations
import ./rules
import ./search { Search }

pub type Listing { pub readonly search: Search, pub readonly is_distinct: Bool }

// What's been shown is each completion that's no longer pending, once. Or it's each of their
// patterns, once and from its highest start.
pub spec fn Listing.is_up_to(self, shown: [List<Throw>]) -> Bool {
  act = @search.act
  (every throws in shown { rules.is_wanted(act, throws) })
    and if @is_distinct {
      (every throws in shown { rules.is_highest_start(act, throws) })
        and shows_each_pattern_so_far(@search, shown)
    } else {
      shown.all_distinct(throws => throws) and every throws: List<Throw> {
        shown.has(throws) == (rules.is_wanted(act, throws) and not @search.is_pending(throws))
      }
    }
}

// The start is the one to show for a completion that `next` found.
pub spec fn Listing.stands_for(self, found: [Throw], start: [Throw]) -> Bool {
  act = @search.act
  rules.is_wanted(act, start)
    and if @is_distinct {
      rules.is_same_pattern(act, found, start) and rules.is_highest_start(act, start)
    } else {
      start == found
    }
}

pub fn Listing.new(act: Act, is_distinct: Bool) -> Listing {
  claim result.search.act == act and result.is_distinct == is_distinct and result.is_up_to([])

  Listing { search: Search.new(act), is_distinct }
}

// Finds the next completion that has to be shown, or returns none when the list is whole.
pub fn Listing.next(edit self, shown: ProofOnly<List<List<Throw>>>) -> List<Throw>? {
  proved require @is_up_to(shown)
  claim @search.act == old @search.act and @is_distinct == old @is_distinct
  claim if result is some(found) {
    rules.is_wanted(@search.act, found) and every start: List<Throw> {
      if @stands_for(found, start) { @is_up_to(shown + [start]) }
    }
  } else {
    rules.is_whole_list(@search.act, @is_distinct, shown)
  }

  loop {
    invariant @search.act == old @search.act and @is_up_to(shown)

    spec before = @search
    found = @search.next() else {
      proof if @is_distinct { every_pattern_is_shown(before, shown) }
      return none
    }

    proof if @is_distinct { each_pattern_counts_once(before, @search, found, shown) }
    if not (@is_distinct and is_repeat(@search, found)) { return found }
  }
}

// This is apart from `next` because it can be slow, and the last one that's found may not be shown.
pub fn Listing.start_to_show(self, take found: List<Throw>) -> List<Throw> {
  proved require rules.is_wanted(@search.act, found)
  claim @stands_for(old found, result)

  if @is_distinct { rotations.highest(@search.act, found) } else { found }
}

// Says whether the completion that the search just returned is an earlier one again, started on
// another beat. The order of the search tells which came first, so none has to be remembered.
fn is_repeat(search: Search, throws: [Throw]) -> Bool {
  proved require search.has_just_returned(throws) and rules.is_wanted(search.act, throws)
  claim result == is_at_repeat(search, throws)

  proof rotations.unmoved(search.act, throws)
  aims = order.aims(search.act, throws, search.blanks)
  for beats in 1..search.act.period {
    invariant every tried in 0..beats {
      every other: List<Throw> {
        not (search.returned_earlier(other) and rules.is_rotation(search.act, throws, tried, other))
      }
    }

    other = rotations.started_later(search.act, throws, beats) else continue
    if order.is_listed_before(search.act, other, throws, aims) {
      prove search.returned_earlier(other) and rules.is_same_pattern(search.act, throws, other)
      return true
    }
  }

  false
}
