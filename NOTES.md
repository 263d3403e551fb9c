# Notes

## Open questions
None.

## Rules that must always hold
1. Every throwing slot receives exactly one club, and an empty hand receives none.
2. The pattern uses exactly the number of clubs that the coach asked for.
3. A throw that the coach fixed is never changed.
4. Nobody is given a throw beyond the limits entered for them. A fixed empty hand is never ruled out
   by a limit, and never lets a blank go beyond one.
5. Performers who take their starting clubs and follow their instructions always have a club to
   throw, and never have one left over.
6. Every completion that meets all the `want` and `together` lines is listed once, and nothing else
   is, so "no completion" means that there is none. Those lines only take completions away. They
   never loosen another rule, let a blank be an empty hand, or change the order of what's left.
7. `--distinct` changes only this: each pattern is listed exactly once, from a start that is itself
   one of those completions. Two completions are the same pattern if one becomes the other when
   everyone starts the same whole number of beats later.
8. A sheet means the same whichever line breaks it uses.

## Other rules

### Reading a sheet
- A line, and any comment on it, ends at LF, CR LF, a lone CR, vertical tab, form feed, U+0085, U+2028
  or U+2029. The line numbers in messages count each as one break, CR LF too.
- Names have to match exactly, in their case and in how an accent is encoded.
- An offset of a whole beat or more is refused, since rotating that juggler's throws says the same.
- `0s`, and `0>` with the juggler's own name, are fixed empty hands, as `0` is.
- A `want`'s count is written in plain digits, so `2.0` and `4/2` are mistakes. `..` is any count.
- A `together` line doesn't end a juggler's lines.
- To keep the arithmetic exact, a sheet is refused if it has over 1,000,000 clubs or throws, a number
  over 1,000,000 beats, or fractions that together divide a beat into over 1,000,000 parts. The
  durations in a `want` count toward that.

### Completions
- Each juggler throws one club a beat, at the same tempo as the rest. There are no multiplexes, and
  no throws from both hands at once.
- A limit that isn't entered doesn't apply. There's no shortest pass by default, and a completion
  needn't have a pass.
- A pass either way links two jugglers for `together`.
- Blanks are filled beat by beat, each with the duration nearest to the average that's still needed.
  A tie goes to the shorter throw, then to a self, and then to the catcher who's first on the sheet.
  So even patterns tend to come first.
- With `--distinct`, a `?s`, a `?p`, a `?>Ben` and a fixed 0 hold their places, as a fixed throw does.

### Cards
- Everyone starts on their first beat, straight into the pattern, so a hand may start with any number
  of clubs, or be waiting for its first. Clubs are numbered by juggler, and then by first throw.
- With an odd period, the instructions cover two laps, since the hands swap.

### Reasons for no completion
- A fixed throw that's beyond a limit isn't a mistake in the sheet. It means that there's no
  completion.
- A reason never blames the limits for a fixed empty hand, and the numbers of clubs that it names
  allow for one.
- A reason never has an empty hand land. Where one of two throws that clash is a fixed 0, or a blank
  that can only be a 0, it says that the other would land on an empty hand.
- A reason that names a `want` or `together` line names no other line, and no number of clubs.
