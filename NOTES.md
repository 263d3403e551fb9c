# Notes

## Open questions
- **Do a juggler's limits cover the passes that they catch?** SPEC.md says that nobody is "given a
  throw" beyond their limits. Here `max`, `selfs` and `passes` limit what a juggler throws, and a
  separate limit, `catches`, covers the passes that are thrown to them. So a juggler with `max 3`
  and no `catches` may be sent a 5.
- **What if a fixed throw is beyond its juggler's limits?** It can be neither changed nor given, so
  there is no completion.
- **May a blank become an empty hand (a 0)?** Here a blank is a throwing slot, so it gets a club,
  unless the coach starts that juggler's `selfs` at 0. So `selfs 0` allows empty hands, though a
  coach could mean just "no selfs".
- **Should `selfs` rule out a 0 that the coach fixed?** Here it counts as a self, so `3 3 0` with
  `selfs 2..4` has no completion. Widening that to `0..4` lets blanks be 0s and 1s too. The
  alternative is that an empty hand isn't a throw, and no limit applies to it.
- **Should there be a shortest pass by default?** Here a limit that isn't entered doesn't apply, so
  a blank may become a pass of half a beat, or a very long throw.
- **Must a completion have a pass in it?** Here it needn't, unless the sheet asks for one. Two
  jugglers on the same beat with six clubs and only blanks are first given a cascade each.
- **Is there a limit to the clubs that a hand starts with?** Here there's none, so `9 1` starts with
  four in one hand. The alternative is a lead-in of other throws.

## Rules that must always hold
1. Every throwing slot receives exactly one club, and an empty hand receives none.
2. The pattern uses exactly the number of clubs that the coach asked for.
3. A throw that the coach fixed is never changed.
4. Nobody is given a throw beyond the limits entered for them.
5. Performers who take their starting clubs and follow their instructions always have a club to
   throw, and never have one left over.
6. No completion is missed or listed twice, so "no completion" means that there is none.

## Other rules
- Each juggler throws one club a beat, at the same tempo as the rest. There are no multiplexes, and
  no throws from both hands at once.
- An offset of a whole beat or more is refused, since rotating that juggler's throws says the same.
- Blanks are filled beat by beat, each with the duration nearest to the average that's still needed.
  A tie goes to the shorter throw, then to a self, and then to the catcher who's first on the sheet.
  So even patterns tend to come first.
- Rotations of a pattern are different completions.
- Names have to match exactly, in their case and in how an accent is encoded.
- A line ends at LF or CR LF. A lone CR doesn't end a line, or a comment.
- Everyone starts on their first beat, straight into the pattern, so a hand may start with several
  clubs, or be waiting for its first. Clubs are numbered by juggler, and then by first throw.
- With an odd period, the instructions cover two rounds, since the hands swap.
- To keep the arithmetic exact, a sheet is refused if it has over 1,000,000 clubs or throws, a number
  over 1,000,000 beats, or fractions that together divide a beat into over 1,000,000 parts.
