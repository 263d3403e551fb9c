# Notes

## Open questions
- **Do a juggler's limits cover the passes that they catch?** SPEC.md says that nobody is "given a
  throw" beyond their limits. Here `max`, `selfs` and `passes` limit what a juggler throws, and a
  separate limit, `catches`, covers the passes that are thrown to them.
- **What if a fixed throw is beyond its juggler's limits?** It can be neither changed nor given, so
  there is no completion.
- **May a blank become an empty hand (a 0)?** Here a blank is a throwing slot, so it gets a club,
  unless the coach starts that juggler's `selfs` at 0.

## Rules that must always hold
1. Every throwing slot receives exactly one club, and an empty hand receives none.
2. The pattern uses exactly the number of clubs that the coach asked for.
3. A throw that the coach fixed is never changed.
4. Nobody is given a throw beyond the limits entered for them.
5. Performers who take their starting clubs and follow their instructions always have a club to
   throw, and never have one left over.
6. No completion is missed or listed twice, so "no completion" means that there is none.
