// Works out who holds which clubs before the first throw.
import ./act { Act, Throw }
import ./rules

// The beat counts from the juggler's first, and may be beyond the first lap.
pub data StartingClub { juggler: Size, beat: Size }

// Returns each club's first throw, by juggler and then by beat.
//
// A throw that takes three laps leaves the slot that it feeds without a club for the first three
// laps, so the catcher starts with those three.
pub fn clubs(act: Act, throws: [Throw]) -> List<StartingClub> {
  claim result.size == rules.total_laps(throws)

  var held = List<StartingClub>()
  for throw in throws {
    juggler = act.juggler_of(throw.landing)
    for lap in 0..throw.laps {
      held.push(StartingClub { juggler, beat: lap * act.period + act.beat_of(throw.landing) })
    }
  }

  held.sort_by(club => (club.juggler, club.beat))
  held
}
