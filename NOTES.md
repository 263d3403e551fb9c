# Notes

## Open questions
- **Do a juggler's limits cover the passes that they catch?** SPEC.md says that nobody is "given a
  throw" beyond their limits. Here `max`, `selfs` and `passes` limit what a juggler throws, and a
  separate limit, `catches`, covers the passes that are thrown to them.
- **What if a fixed throw is beyond its juggler's limits?** It can be neither changed nor given, so
  there is no completion.
- **May a blank become an empty hand (a 0)?** Here a blank is a throwing slot, so it gets a club,
  unless the coach starts that juggler's `selfs` at 0.

## Rules that must always hold
1. Every throwing slot receives exactly one club, and an empty hand receives none.
2. The pattern uses exactly the number of clubs that the coach asked for.
3. A throw that the coach fixed is never changed.
4. Nobody is given a throw beyond the limits entered for them.
5. Performers who take their starting clubs and follow their instructions always have a club to
   throw, and never have one left over.
6. No completion is missed or listed twice, so "no completion" means that there is none.

## Other rules
- Each juggler throws one club a beat, at the same tempo as the rest. There are no multiplexes, and
  no throws from both hands at once.
- An offset of a whole beat or more is refused, since rotating that juggler's throws says the same.
- A limit that isn't entered doesn't apply, so a blank may become a very short pass or a very long
  throw. A fixed 0 counts as a self, so `selfs 2..4` rules it out.
- Blanks are filled beat by beat, each with the duration nearest to the average that's still needed.
  A tie goes to the shorter throw, then to a self, and then to the catcher who's first on the sheet.
  So even patterns tend to come first.
- Rotations of a pattern are different completions. A completion needn't have a pass in it, unless
  the sheet asks for one.
- Everyone starts on their first beat, straight into the pattern, so a hand may start with several
  clubs, or be waiting for its first. Clubs are numbered by juggler, and then by first throw.
- With an odd period, the instructions cover two rounds, since the hands swap.
- To keep the arithmetic exact, a sheet is refused if it has over 1,000,000 clubs or throws, a number
  over 1,000,000 beats, or fractions that together divide a beat into over 1,000,000 parts.
