# Reviews

## 2027-01-09, at 2e44ea7

I found one bug, a stall. I found no wrong answer and no panic.

### Bug: a small feed with `together` runs for minutes and prints nothing

In a feed, everyone passes only to one juggler. This one has six jugglers and seven beats:

    clubs 18
    together
    juggler Ann
      selfs 2..4
      passes 3..4
      want 2 selfs of 2
      throws ? ?s ? ? ? ? ?
    juggler Ben
      selfs 2..4
      passes 3..4
      partners Ann
      throws ? ? ? ? ? ? ?

Cy, Di, Ed and Flo follow, each with the same four lines as Ben.

**Right answer:** three completions, within about two seconds. The first is:

    Ann  3>Ben  2      3>Cy   3>Di   3>Ed   3>Flo  2
    Ben  2      3      3      3      3      3      3>Ann
    Cy   3      3      3>Ann  3      3      3      3
    Di   3      3      3      3>Ann  3      3      3
    Ed   3      3      3      3      3>Ann  3      3
    Flo  4      3>Ann  3      3      3      4      4

**Why:** the ticket for `together` (027e0ac) asks for two seconds for any troupe of up to six, "where
that can be done". It can be done here. In a feed, `together` means the same as `want 1.. catches`
under everyone but Ann, and written that way the sheet is answered in 0.003 s. With `?` for Ann's
`?s`, it's as quick.

**What it did:** it had printed nothing when I stopped it after 400 s.

Refusals stall too, on plainer sheets. Each of these has `together` on line 2, only `?` for throws,
the same limits for everyone, and `partners Ann` under everyone but Ann. Each should exit with 1 at
once, since Ann can't pass to all the others. Written with `want 1.. catches`, each takes under 0.01 s.

| Clubs | Jugglers | Beats | Limits | Line to name | What it did |
|-|-|-|-|-|-|
| 16 | 5 | 6 | `max 5`, and `want 2 passes` for Ann | Ann's `want` | nothing after 540 s |
| 21 | 7 | 4 | `selfs 2..4`, `passes 3..4` | 2 | nothing after 540 s |
| 20 | 6 | 3 | `max 5` | 2 | right, after 144 s |
| 18 | 6 | 3 | `max 4` | 2 | right, after 37 s |

Of 10,000 drawn feeds of four to six jugglers with `together`, 146 printed nothing in 5 s. Two of those
have completions. README.md's "What's still slow" doesn't mention feeds. Its nearest case is "a rare
sheet whose exact counts can only just be met", but the last three above have no `want` at all.

### Known gaps, for the owner to decide
- A slow sheet gives no sign of life, so a coach can't tell a long search from a stall. Two jugglers
  with 7 clubs, 1,300 blanks each, `selfs 2..4`, `passes 3..4` and `want 650 passes` weren't answered
  in 60 s. README.md's odd-and-even sheet, at a size that a coach could use, took 4.6 s.
- `--distinct` isn't "about as quick" on a very long sheet with one pattern. One juggler with 3 clubs,
  500 blanks, `selfs 2..4` and `want 1 self of 4` took 16 s, as README.md warns.
- The open question in NOTES.md stands: with `--distinct`, `throws 1 ? ?` shows `1 5 3`, which the
  ticket says that jugglers never write. I'd keep it, since a fixed throw is never to be changed.

### What I tried
- About 19,700 drawn sheets of up to eight slots, against a brute-force model of my own. They had
  fractional offsets, every limit, fixed 0s, `want`, `together`, odd names and mixed line breaks. I
  compared the completions and their order, `--distinct`, `--count`, the closing line, and the line or
  number of clubs that a refusal names, and acted out the cards. All agreed.
- The time taken by 160,000 drawn sheets of two to eight jugglers (open, rings, pairs and feeds), half
  of them with `--distinct`. The only ones that took over 8 s were feeds with `together`. None of
  2,000 sheets of 10 to 24 jugglers with narrow limits took 10 s.
- By hand: empty and doubled sheets, a byte-order mark, no-break spaces, `#` and joiners in names,
  text that isn't UTF-8, numbers at and past the caps, a folder, a link, bad options, and the
  program's output piped back into it.
