# Reviews

## 2027-01-09, at 2e44ea7

I found one bug, a stall. I found no wrong answer and no panic.

### Bug: a small feed with `together` runs for minutes and prints nothing

In a feed, everyone passes only to one juggler. This one has six jugglers and seven beats:

    clubs 18
    together
    juggler Ann
      selfs 2..4
      passes 3..4
      want 2 selfs of 2
      throws ? ?s ? ? ? ? ?
    juggler Ben
      selfs 2..4
      passes 3..4
      partners Ann
      throws ? ? ? ? ? ? ?

Cy, Di, Ed and Flo follow, each with the same four lines as Ben.

**Right answer:** three completions, within about two seconds. The first is:

    Ann  3>Ben  2      3>Cy   3>Di   3>Ed   3>Flo  2
    Ben  2      3      3      3      3      3      3>Ann
    Cy   3      3      3>Ann  3      3      3      3
    Di   3      3      3      3>Ann  3      3      3
    Ed   3      3      3      3      3>Ann  3      3
    Flo  4      3>Ann  3      3      3      4      4

**Why:** the ticket for `together` (027e0ac) asks for two seconds for any troupe of up to six, "where
that can be done". It can be done here. In a feed, `together` means the same as `want 1.. catches`
under everyone but Ann, and written that way the sheet is answered in 0.003 s. With `?` for Ann's
`?s`, it's as quick.

**What it did:** it had printed nothing when I stopped it after 400 s.

Refusals stall too, on plainer sheets. Each of these has `together` on line 2, only `?` for throws,
the same limits for everyone, and `partners Ann` under everyone but Ann. Each should exit with 1 at
once, since Ann can't pass to all the others. Written with `want 1.. catches`, each takes under 0.01 s.

| Clubs | Jugglers | Beats | Limits | Line to name | What it did |
|-|-|-|-|-|-|
| 16 | 5 | 6 | `max 5`, and `want 2 passes` for Ann | Ann's `want` | nothing after 540 s |
| 21 | 7 | 4 | `selfs 2..4`, `passes 3..4` | 2 | nothing after 540 s |
| 20 | 6 | 3 | `max 5` | 2 | right, after 144 s |
| 18 | 6 | 3 | `max 4` | 2 | right, after 37 s |

Of 10,000 drawn feeds of four to six jugglers with `together`, 146 printed nothing in 5 s. Two of those
have completions. README.md's "What's still slow" doesn't mention feeds. Its nearest case is "a rare
sheet whose exact counts can only just be met", but the last three above have no `want` at all.

### Known gaps, for the owner to decide
- A slow sheet gives no sign of life, so a coach can't tell a long search from a stall. Two jugglers
  with 7 clubs, 1,300 blanks each, `selfs 2..4`, `passes 3..4` and `want 650 passes` weren't answered
  in 60 s. README.md's odd-and-even sheet, at a size that a coach could use, took 4.6 s.
- `--distinct` isn't "about as quick" on a very long sheet with one pattern. One juggler with 3 clubs,
  500 blanks, `selfs 2..4` and `want 1 self of 4` took 16 s, as README.md warns.
- The open question in NOTES.md stands: with `--distinct`, `throws 1 ? ?` shows `1 5 3`, which the
  ticket says that jugglers never write. I'd keep it, since a fixed throw is never to be changed.

### What I tried
- About 19,700 drawn sheets of up to eight slots, against a brute-force model of my own. They had
  fractional offsets, every limit, fixed 0s, `want`, `together`, odd names and mixed line breaks. I
  compared the completions and their order, `--distinct`, `--count`, the closing line, and the line or
  number of clubs that a refusal names, and acted out the cards. All agreed.
- The time taken by 160,000 drawn sheets of two to eight jugglers (open, rings, pairs and feeds), half
  of them with `--distinct`. The only ones that took over 8 s were feeds with `together`. None of
  2,000 sheets of 10 to 24 jugglers with narrow limits took 10 s.
- By hand: empty and doubled sheets, a byte-order mark, no-break spaces, `#` and joiners in names,
  text that isn't UTF-8, numbers at and past the caps, a folder, a link, bad options, and the
  program's output piped back into it.

## 2027-01-09, a second review, at c59c177

The code is as it was for the review above, so its bug is still open. I found one more stall, which
needs no `together`. I found no wrong answer and no panic. Times are for a release build.

### Bug: a small feed that wants a number of selfs of one duration runs for minutes

    clubs 18
    juggler Ann
      selfs 2..4
      passes 3..4
      throws ? ? ? ? ? ? ?
      want 4 selfs of 3
    juggler Ben
      selfs 2..4
      passes 3..4
      partners Ann
      throws ? ? ? ? ? ? ?
      want 4 selfs of 3

Cy, Di, Ed and Flo follow, each with the same five lines as Ben.

**Right answer:** exit code 1 within about two seconds, naming line 30, which is Ed's `want`.

**Why:** someone who never passes has four 3s and three throws of 2 or 4. Those add up to 18, 20, 22
or 24, and never to a multiple of 7. So everyone with that `want` has to pass, and to be passed to.
Ann has only three throws left, so Ed is one too many. The ticket for `want` (027e0ac) asks for two
seconds for any troupe of up to six, "where that can be done". A short Python solver for feeds finds
that line too, and took under half a second on each sheet in the table below.

**What it did:** it had printed nothing when I stopped it after 500 s.

Sheets that have completions are slow too. These are feeds like the one above, with only `?` for
throws, and the same limits and `want` for everyone. Each got the right exit code, and any refusal
named the right line.

| Clubs | Jugglers | Beats | Limits | `want` | Answer | Took |
|-|-|-|-|-|-|-|
| 18 | 6 | 6 | `selfs 2..4`, `passes 3..4` | `3 selfs of 3` | line 30 | 145 s |
| 18 | 6 | 4 | `selfs 2..4`, `passes 3..4` | `1 self of 3` | line 30 | 25 s |
| 21 | 6 | 5 | `max 5` | `2 selfs of 2` | completions | 60 s |
| 20 | 6 | 5 | `max 5` | `2 selfs of 4` | completions | 50 s |

README.md warns of "a rare sheet whose exact counts can only just be met, or just not", but among
such feeds it isn't rare. I tried 1,728 of them, with four to six jugglers, four to seven beats, and
all but one to three of each juggler's throws wanted as selfs of 2, 3 or 4. Of those, 130 took over
3 s, and six of the 130 have completions.

**Both stalls also happen with two feeders.** Here there are six jugglers with only `?` for throws.
Ann and Ben have `partners Cy Di Ed Flo`, and the others have `partners Ann Ben`. Both sheets were
refused rightly, since two passes can't reach more than two of the others.
- 23 clubs, five beats, `max 5` and `want 4 selfs of 4` for everyone: 438 s to name Ed's `want`.
- 21 clubs, `together`, seven beats, and `selfs 2..4`, `passes 3..4` and `want 1 pass` for everyone:
  172 s to name Ben's `want`.

### Known gaps, for the owner to decide
- README.md's "rare sheet" is rare without `partners`, but it can take far longer than the 3 seconds
  in its example. Six jugglers with 22 clubs, `max 4`, `throws ? ? ? ? ? ?p ? ?`,
  `want 3.. throws of ..3` and `want 1 pass` took 24 s to be refused. One drawn sheet with five
  jugglers, ten beats and three `want` lines each had no answer after 560 s.
- A reason can speak of an empty hand as a throw that lands. With 3 clubs, `throws 2 ? 0` gets "Ann's
  throw 1 and Ann's throw 3 would both land on Ann's throw 3". The refusal itself is right.

### What I tried
- 1,641 drawn sheets of 9 to 24 slots, larger than the first review's, against a model of my own. They
  were built from known patterns, with offsets down to sevenths, fixed throws and 0s, `want` and
  `together`. I compared every completion and their order, `--distinct` and the line that a refusal
  names, and acted out the first pattern's cards. All agreed. I skipped 1,359 more that were too
  large for the model.
- The 1,598 feeds above that were answered within 3 s, against the Python solver. All agreed on
  whether there's a completion, and on the line to name.
- The time taken by about 250,000 drawn sheets of up to six jugglers, nearly all with `want` or
  `together`: lines, teams, two feeders, no limits, fixed throws, and up to 24 beats. Twenty took
  over 4 or 5 s, and 15 of those had two feeders.
- 60,000 sheets of four to ten jugglers with narrow limits, offsets and no `want` or `together`. None
  took 5 s.
- By hand: a million clubs with cards, with `--distinct` and with an offset of 1/999983; Chinese and
  Hebrew names; the largest `--count`; a full disk; and closed input and output.
