// What the coach asks for, and the timing of a pattern.
//
// Time is counted in ticks, which divide a beat finely enough to make every offset, duration and
// limit a whole number. A slot is one beat of one juggler. Slots are numbered beat by beat, so with
// two jugglers, slots 0 and 1 are their first beats. A lap is once through the pattern.

import ./rules

// This keeps every time within 64 bits: it has at most clubs * period * ticks per beat ticks.
pub const max_count = 1_000_000

pub type Count = Int where 1 <= it <= max_count
pub type Ticks = Int where 0 <= it <= max_count * max_count

// A range of durations that includes its ends. An end that the coach left open is none.
pub data Span { low: Ticks? = none, high: Ticks? = none }

pub data Limits {
  max: Ticks? = none,
  selfs: Span = Span {},
  passes: Span = Span {},
  catches: Span = Span {},
  partners: List<Size>? = none,  // who they may pass to, if not everyone
}

pub type Target = anyone | any_partner | only(Size)

// What the coach wrote in one slot. The default is a complete blank.
pub data Wish { duration: Ticks? = none, target: Target = :anyone }

pub type Hand = right | left

pub data Juggler {
  name: Text,
  offset: Ticks = 0,
  first_hand: Hand = :right,
  limits: Limits = Limits {},
  wishes: List<Wish>,
}

// The hands take turns, from one lap into the next.
pub fn Juggler.hand(self, beat: Size) -> Hand {
  claim (result == @first_hand) == (beat % 2 == 0)

  if (beat % 2 == 0) == (@first_hand is :right) { :right } else { :left }
}

// Passes and catches may be narrowed to those with one other juggler.
pub type Kind = selfs | passes(to: Size?) | throws | catches(from: Size?)

// How many of a juggler's throws or catches in one lap are to be of some kind and duration.
pub data Want { juggler: Size, fewest: Size, most: Size?, kind: Kind, durations: Span = Span {} }

pub type Goal = want(Want) | together

// A line of the sheet that's about the pattern as a whole, and not about each throw.
pub data Demand { line: Int, goal: Goal }

pub data Act {
  clubs: Count,
  ticks_per_beat: Count,
  period: Count,
  jugglers: List<Juggler>,
  demands: List<Demand> = [],  // from the top of the sheet down
}
  where 1 <= jugglers.size <= max_count and every juggler in jugglers {
    juggler.offset < ticks_per_beat and juggler.wishes.size == period
  }

// A throw names the slot in which its club is next thrown, and how many laps later that is. So it
// always lands on a beat of its catcher. An empty hand is a throw to its own slot in the same lap.
pub data Throw { landing: Size, laps: Size }

pub fn Act.slot_count(self) -> Size { @period * @jugglers.size }
pub fn Act.slot(self, juggler: Size, beat: Size) -> Size { beat * @jugglers.size + juggler }
pub fn Act.juggler_of(self, slot: Size) -> Size { slot % @jugglers.size }
pub fn Act.beat_of(self, slot: Size) -> Size { slot / @jugglers.size }
pub fn Act.lap_ticks(self) -> Int { @period * @ticks_per_beat }

pub fn Act.wish(self, slot: Size) -> Wish { @jugglers[@juggler_of(slot)].wishes[@beat_of(slot)] }

// Returns how far into a lap the slot is.
pub fn Act.time_of(self, slot: Size) -> Int {
  @beat_of(slot) * @ticks_per_beat + @jugglers[@juggler_of(slot)].offset
}

pub fn Act.duration(self, slot: Size, throw: Throw) -> Int {
  claim result == rules.duration(self, slot, throw)

  @time_of(throw.landing) - @time_of(slot) + throw.laps * @lap_ticks()
}
