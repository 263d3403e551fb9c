// Works out who holds which clubs before the first throw.
import ./act { Act, Throw }
import ./rules
import ./theorems

// The beat counts from the juggler's first, and may be beyond the first lap.
pub data StartingClub { juggler: Size, beat: Size }

// Returns each club's first throw, by juggler and then by beat.
//
// A throw that takes three laps leaves the slot that it feeds without a club for the first three
// laps, so the catcher starts with those three.
pub fn clubs(act: Act, throws: [Throw]) -> List<StartingClub> {
  claim result.size == rules.total_laps(throws)
  claim every club in result { club.juggler < act.jugglers.size }
  claim if rules.is_completion(act, throws) { rules.never_lacks_or_spares(act, throws, result) }

  var held = List<StartingClub>()
  for done, throw in throws {
    // Each throw so far has left its landing a club for every lap until it first arrives.
    invariant if rules.are_allowed(act, throws) {
      every slot in 0..rules.slot_count(act) {
        every lap: Size {
          held.count(club => rules.is_held_for(act, club, slot, lap))
            == throws[..done].count(each => each.landing == slot and lap < each.laps)
        }
      }
    }

    juggler = act.juggler_of(throw.landing)
    for unfed_lap in 0..throw.laps {
      invariant if rules.are_allowed(act, throws) {
        every slot in 0..rules.slot_count(act) {
          every lap: Size {
            held.count(club => rules.is_held_for(act, club, slot, lap))
              == throws[..done].count(each => each.landing == slot and lap < each.laps)
                + if throw.landing == slot and lap < unfed_lap { 1 } else { 0 }
          }
        }
      }

      first = StartingClub { juggler, beat: unfed_lap * act.period + act.beat_of(throw.landing) }
      proof if rules.are_allowed(act, throws) {
        theorems.held_for_one_beat(act, first, throw.landing, unfed_lap)
      }

      held.push(first)
    }
  }

  held.sort_by(club => (club.juggler, club.beat))
  proof if rules.is_completion(act, throws) { theorems.held_until_first_catch(act, throws) }
  held
}
