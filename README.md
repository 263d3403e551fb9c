# passing

Fills the blanks in a group juggling pattern. Give it the jugglers, their beat offsets and limits,
the number of clubs and the throws that you already know. It prints completions, who starts with
which clubs, and instructions for each performer. If nothing fits, it says why.

    stet release -o out/passing
    out/passing examples/seven-clubs.txt --count 1

That sheet is:

    clubs 7

    juggler Ann
      max 5
      throws 4.5>Ben ? ?

    juggler Ben
      offset 1/2
      selfs 2..4
      passes 3..4.5
      throws ? ?p ?s

and the output begins:

    Completion 1
      Ann  4.5>Ben  2.5>Ben  4
      Ben  3.5>Ann  3.5>Ann  3

      Ann starts with 4 clubs
        right hand  club 1 for beat 1, club 3 for beat 3
        left hand   club 2 for beat 2, club 4 for beat 4
      and repeats
        beat  hand   club from  throw
        1     right  Ann        pass 4.5 to Ben's right hand
        2     left   Ben        pass 2.5 to Ben's left hand
        3     right  Ben        self 4 to your right hand
        4     left   Ann        pass 4.5 to Ben's left hand
        5     right  Ben        pass 2.5 to Ben's right hand
        6     left   Ben        self 4 to your left hand

It prints three completions, unless you give `--count N` or `--all`. `--brief` prints only the
patterns, and `--distinct` lists [each pattern once](#each-pattern-once). With no file, it reads
standard input. It exits with 0 if there's a completion, 1 if there's none, 2 for a mistake in the
sheet or the options, and 3 if the output couldn't be written.

## The sheet

A sheet has a `clubs` line, and a `juggler NAME` line for each performer. A name is one word, and
`#` starts a comment. Any mix of line breaks will do, as in text that's pasted from another program.
Of the lines below a juggler, only `throws` is required.

| Line | Meaning |
|-|-|
| `throws 4.5>Ben ? 3` | One throw for each beat of the pattern. Everyone has the same number. |
| `offset 1/2` | How long after the count their beats fall: 0 (the default), or a fraction of a beat. |
| `hand left` | The hand that throws first, if not the right. The hands then take turns. |
| `max 5` | Their longest throw of any kind. |
| `selfs 2..4` | The range for throws to themselves. `2..`, `..4` and `3` are ranges too. |
| `passes 3..4.5` | The range for throws to others. |
| `catches ..4` | The range for passes to them. |
| `partners Ben Cy` | Who they may pass to, if not everyone. With no names, they don't pass. |
| `want 2..3 passes` | How often they throw or catch something. See [below](#how-much-passing). |

`max`, `selfs` and `passes` limit what a juggler throws. Only `catches` limits what's passed to them,
so `max 3` alone doesn't stop a juggler being sent a 5.

A throw's duration is the number of beats until its club is thrown again. Numbers are exact, and
are written as `3`, `3.5`, `10/3` or `3+1/3`.

| Fixed | Blank | Goes to |
|-|-|-|
| `3` | `?s` | the thrower; `0` is an empty hand |
| `3.5>Ben` | `?>Ben` | Ben |
| `3.5p` | `?p` | any other juggler |
| | `?` | anyone |

An empty hand isn't a throw, so you can fix a `0` whatever that juggler's limits are. It can't be
passed, and it allows nothing more in the blanks. A blank may be an empty hand only if the juggler's
`selfs` starts at 0. So `selfs 0` allows empty hands, and `selfs ..4` doesn't. For passes only, write
each blank as `?p`.

## How much passing

Limits say what a juggler can throw. `want` and `together` say how often, and with whom. This is the
start of examples/four-together.txt:

    clubs 12
    together

    juggler Ann
      selfs 2..4
      passes 3..4
      throws ? ? ? ?
      want 2 passes
      want 1 pass of 4 to Cy

With Ben, Cy and Di added, its first completion is:

    Ann  3  3  4>Cy   3>Ben
    Ben  3  3  3      3>Ann
    Cy   3  3  3      3>Di
    Di   3  3  3>Ann  2

A juggler may have any number of `want` lines:

    want HOW_MANY KIND [of DURATIONS] [to NAME | from NAME]

| Part | Meaning |
|-|-|
| `HOW_MANY` | A range of whole numbers up to 1,000,000, such as `3`, `2..3`, `1..` or `..1`. |
| `KIND` | `selfs`, `passes`, `throws` (both of those) or `catches` (passes to them). The singular will do. |
| `of 4.5..` | Only those whose duration is in this range. |
| `to Ben` | Only the passes to that other juggler. |
| `from Cy` | Only the catches from that other juggler. |

It counts one lap, which is once through the `throws` line. Fixed throws count, and an empty hand never does.

`together` goes once, anywhere on the sheet. The passes then have to link all the jugglers into one
group, directly or through others.

You get the completions that the sheet has without these lines, in the same order, less those that
fail one. If they leave none, the message names the first line from the top that can't be met along
with those above it, so that's the one to relax. If the sheet has none even without them, you're
told why, as usual.

### What's still slow

Six jugglers with six blanks each, `selfs 2..4`, `passes 3..4`, `want 3 passes` and `together` are
answered in under a tenth of a second, and so is a refusal. Feeds are quick too, wherever the
feeders are on the sheet. Of 61,000 drawn feeds with one or two feeders, up to six jugglers and up
to seven beats, the slowest took 1.2 seconds.

Some sheets will always be hard, and may take many minutes or longer. The search has no time limit,
and prints nothing until it has a completion or a reason. With `want` or `together`, these are slow:

- Exact counts that can only just be met, or just not, for a reason such as odd and even. It's most
  likely when everyone may pass to everyone, and all have the same two or three `want` lines. With
  six jugglers who all have the same lines:

  | Clubs | Each juggler's lines | `together` | Time |
  |-|-|-|-|
  | 19 | `selfs 2..4`, `passes 3..4`, seven blanks, `want 3 throws of 4`, `want 0 catches of 4` | yes | 2.5 seconds |
  | 18 | `selfs 2..4`, `passes 3..4`, eight blanks, `want 4.. throws of 4`, `want 1 catch of 4` | yes | 24 seconds |
  | 19 | `max 5`, `throws ? ?p ? ? ? ?`, `want 4 throws of 3`, `want 1 pass` | no | no answer after 7 minutes |

- Now and then, a larger feed with exact counts. Of 1,500 with seven or eight jugglers and seven to
  ten beats, five took over 2 seconds, and one of those had no answer after 20.
- Long patterns and large troupes. Six jugglers who pass half their throws take under a second with
  30 blanks each, 2 seconds with 50, and 35 with 100. Twenty take a second with 10 blanks each, and
  minutes or longer with 100, however little is wanted. That takes up to about 250 MB.
- Over about 2,400 throws, or fewer if there are hundreds of jugglers or thousands of `want` lines.
  The completions are then only sifted, one by one, so unless an early one fits, it may never
  finish.
- A thousand clubs or more with no `max`, which can take minutes or longer.
- `--all`, if there are very many completions. It lists about 20,000 a second for four jugglers.

## Each pattern once

`4 2 3`, `2 3 4` and `3 4 2` are three completions, but one pattern, started on different beats.
`--distinct` lists each pattern once. Two jugglers half a beat apart, with 7 clubs, five blanks
each, `selfs 2..4` and `passes 3..4.5`, then get 741 patterns in place of 3,693 completions.

- Two completions are the same pattern if one becomes the other when everyone starts the same whole
  number of beats later. Hands don't matter. Swapping two jugglers' parts makes another pattern.
- Patterns come in the order in which they first appear without the option. `--count`, `--all` and
  the closing line count patterns.
- Each is shown from the start that reads highest, so `5 3 1` and not `1 5 3`. The rows are read
  left to right, from the top down. At the first throw that differs, the longer one wins, then a
  pass over a self, and then the catcher who's earlier on the sheet.
- Only the starts that fit the sheet are considered, so what you fixed stays where you wrote it.
  `throws 1 ? ?` gives `1 5 3`.
- The starting clubs and instructions are for the start that's shown. Each juggler still begins with
  the hand that the sheet gives.

The first patterns usually come as quickly as the first completions: in about a hundredth of a
second for six jugglers with six blanks each. The search still goes through the repeats, though, up
to one for each beat of a pattern. That shows on a very long sheet that has hardly any patterns. Two
jugglers with 150 blanks each and only one pattern take a second to say so, and one juggler with 500
takes 17 seconds. One juggler with thousands of blanks takes about twice as long as without the
option. The patterns that were listed aren't kept, so `--all` takes no more memory with it.

## What's proved, and what's tested

The proofs cover what the command works out, for a sheet of any size. They don't cover reading your
sheet, or writing the answer out as patterns and cards (each performer's starting clubs and
instructions). Nor do they say that an answer will come, or how soon.

It's proved that in every completion, with `--distinct` or without:

- Every throwing slot receives exactly one club, and an empty hand receives none.
- The pattern uses exactly the requested number of clubs, and the jugglers start with that many.
- Every duration and catcher that the coach fixed is kept.
- Every throw is within its thrower's limits, and every pass is within its catcher's `catches`.
  A 0 that the coach fixed isn't a throw.
- A blank is always filled within those limits, and is only left as an empty hand if its juggler's
  `selfs` starts at 0.
- Every `want` line is met, and so is `together`, which leaves nobody in a troupe without a pass.
  The other points here hold whatever is wanted.
- Each starting club is with the right juggler, for the right beat. From the first beat on, whoever
  throws has exactly one club for it, held from the start or caught, and an empty hand has none.

It's also proved that:

- The search misses no completion that meets the `want` and `together` lines, and returns none
  twice. So "no completion" is only said when there is none, and "those are all" gives the true
  number.
- When `--distinct` gets to the end of its list, every pattern has been shown exactly once, and the
  closing line gives their number. No other start that fits the sheet reads higher than the one
  shown.
- No limit rules out an empty hand that the coach fixed.
- A juggler's hands take turns, starting with the one that the sheet gives. That a card names the
  right one for each throw, catch and starting club is only tested.

These are only tested:

- Reading the sheet, and printing the patterns. Generated sheets of up to six throws, with any mix
  of line breaks, are run through the command, and its output is compared with a brute-force model.
- Everything that's written on the cards, including the beats, throws, catchers and starting clubs.
  They're compared with the sheet and the printed pattern, and simulated performers act them out.
- The reason that's given when there is no completion, including the line that it names, the order
  of the completions and of the patterns, the line that says there are more, and the exit codes.
- That the command finishes, and doesn't crash. The proofs say nothing about a run that doesn't.
  Overflows and indexes that the compiler can't rule out are checked as it runs. The search is tried
  on generated acts of 12 to 60 slots that are known to have a completion.
- Speed. Several hundred feeds are timed, and [some sheets are still slow](#whats-still-slow).
  Without `want` or `together`, twenty jugglers with `max 5` and 100 blanks each take under a
  second. Time grows with at least the square of the number of slots, and so does memory if there
  are no limits: 1,000 such blanks take 4 seconds and 200 MB. The search backtracks, and remembers
  its dead ends in up to 250 MB more. Narrow limits can still make it slow: a rare act of ten
  jugglers takes seconds, and one of over twenty can take minutes or longer.

The search uses two unproved shortcuts to spot dead ends, one for the number of clubs and one for
`want` and `together`. A proved check confirms each dead end that they find. So a slip in them could
slow or stop the command, but couldn't make it skip a completion.

The rules are stated in src/rules.stet. src/routes.stet solves the landing congruences,
src/search.stet picks the throws, and src/lookahead.stet steers it away from dead ends.
src/planner.stet does that for `want` and `together`, by giving the bounds in src/tallies.stet to
src/solver.stet, which keeps what it learns from its dead ends as in src/lessons.stet.
src/rotations.stet finds a pattern's other starts. The lemmas are in src/theorems.stet and
src/proofs/.
