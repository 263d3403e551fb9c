# Notes

## Open questions
None.

## Rules that must always hold
1. Every throwing slot receives exactly one club, and an empty hand receives none.
2. The pattern uses exactly the number of clubs that the coach asked for.
3. A throw that the coach fixed is never changed.
4. Nobody is given a throw beyond the limits entered for them.
5. Performers who take their starting clubs and follow their instructions always have a club to
   throw, and never have one left over.
6. Without `--distinct`, no completion that meets every `want` and `together` line is missed or
   listed twice. With it or without, "no completion" means that there is none.
7. A fixed empty hand is never ruled out by a limit, and never lets a blank go beyond one.
8. A sheet means the same whichever line breaks it uses.
9. Every completion that's printed meets every `want` and `together` line.
10. Those lines only take completions away. They never loosen rules 1 to 5, let a blank be an empty
    hand, or change the order of the completions that are left.
11. With `--distinct --all`, each pattern appears exactly once. Two completions are the same pattern
    if one becomes the other when everyone starts the same whole number of beats later.
12. The start that `--distinct` shows is itself a completion, so rules 1 to 5, 7 and 9 hold for it.
13. Without `--distinct`, no sheet's answer is affected by that option's rules.

## Other rules
- An empty hand isn't a throw, so no limit applies to a 0 that the coach fixed (`0`, `0s`, or `0>`
  with the juggler's own name). A 0 can't be passed.
- Any other fixed throw that's beyond a limit means that there's no completion.
- The reason that's given for no completion never blames the limits for a fixed empty hand, and the
  numbers of clubs that it names allow for one.
- A reason never has an empty hand land. Where one of two throws that clash is a fixed 0, or a blank
  that can only be a 0, it says that the other would land on an empty hand.
- A blank may be an empty hand only if its juggler's `selfs` starts at 0. So `selfs 0` allows empty
  hands, and `selfs ..4` doesn't.
- `max`, `selfs` and `passes` limit what a juggler throws. Only `catches` limits what's passed to
  them.
- A limit that isn't entered doesn't apply. There's no shortest pass by default, a completion needn't
  have a pass, and a hand may start with any number of clubs.
- A `want` counts one round, fixed throws included. An empty hand never counts, even with `of 0`.
- A `want`'s count is written in plain digits, so `2.0` and `4/2` are mistakes. `..` is any count.
- `of` comes before `to` or `from`. A `want` can't name its own juggler.
- A pass either way links two jugglers for `together`. The line doesn't end a juggler's lines.
- If a sheet has no completion even without its `want` and `together` lines, it gets the reason that
  it would without them. Otherwise the reason names the first of them, from the top, that leaves no
  completion along with those above it. It names no other line, and no number of clubs.
- The search has no time limit, and prints no progress.
- Each juggler throws one club a beat, at the same tempo as the rest. There are no multiplexes, and
  no throws from both hands at once.
- An offset of a whole beat or more is refused, since rotating that juggler's throws says the same.
- Blanks are filled beat by beat, each with the duration nearest to the average that's still needed.
  A tie goes to the shorter throw, then to a self, and then to the catcher who's first on the sheet.
  So even patterns tend to come first.
- Rotations of a pattern are different completions, unless `--distinct` is given.
- `--distinct` never shows a start that moves what the coach wrote. `?s`, `?p`, `?>Ben` and a fixed 0
  hold their places, as a fixed throw does.
- Names have to match exactly, in their case and in how an accent is encoded.
- A line, and any comment on it, ends at LF, CR LF, a lone CR, vertical tab, form feed, U+0085, U+2028
  or U+2029. A sheet may mix them. The line numbers in messages count each as one break, CR LF too.
- Everyone starts on their first beat, straight into the pattern, so a hand may start with several
  clubs, or be waiting for its first. Clubs are numbered by juggler, and then by first throw.
- With an odd period, the instructions cover two rounds, since the hands swap.
- To keep the arithmetic exact, a sheet is refused if it has over 1,000,000 clubs or throws, a number
  over 1,000,000 beats, or fractions that together divide a beat into over 1,000,000 parts. The
  durations in a `want` count toward that.
