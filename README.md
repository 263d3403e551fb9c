# passing

This command helps a circus coach to finish a group juggling pattern. You write a *sheet* that gives
the jugglers, their timing and limits, the number of clubs, and the throws that you already know,
with a `?` for each of the others.

A *completion* is a way to fill all those blanks so that the pattern can be juggled. Everyone has
exactly one club whenever they throw, the pattern uses just the clubs that you asked for, your own
throws are kept, and nobody goes beyond their limits. The command prints completions, each with a
*card* for every performer, which gives their starting clubs and their instructions. If there's no
completion, it says why.

## Running it

The file examples/seven-clubs.txt is a sheet for two jugglers and a pattern of three beats. Ben
throws half a beat after Ann. Her first throw is a pass to him, whose club is thrown again 4.5 beats
later. His second has to be a pass, and his third a *self*, which is a throw to himself.

    clubs 7

    juggler Ann
      max 5
      throws 4.5>Ben ? ?

    juggler Ben
      offset 1/2
      selfs 2..4
      passes 3..4.5
      throws ? ?p ?s

From the top of the project, these commands build the program and ask for one completion:

    stet release -o out/passing
    out/passing examples/seven-clubs.txt --count 1

The second one prints:

    Completion 1
      Ann  4.5>Ben  2.5>Ben  4
      Ben  3.5>Ann  3.5>Ann  3

      Ann starts with 4 clubs
        right hand  club 1 for beat 1, club 3 for beat 3
        left hand   club 2 for beat 2, club 4 for beat 4
      and repeats
        beat  hand   club from  throw
        1     right  Ann        pass 4.5 to Ben's right hand
        2     left   Ben        pass 2.5 to Ben's left hand
        3     right  Ben        self 4 to your right hand
        4     left   Ann        pass 4.5 to Ben's left hand
        5     right  Ben        pass 2.5 to Ben's right hand
        6     left   Ben        self 4 to your left hand

      Ben starts with 3 clubs
        right hand  club 5 for beat 1.5, club 7 for beat 3.5
        left hand   club 6 for beat 2.5
      and repeats
        beat  hand   club from  throw
        1.5   right  Ann        pass 3.5 to Ann's right hand
        2.5   left   Ann        pass 3.5 to Ann's left hand
        3.5   right  Ben        self 3 to your left hand
        4.5   left   Ann        pass 3.5 to Ann's left hand
        5.5   right  Ann        pass 3.5 to Ann's right hand
        6.5   left   Ben        self 3 to your right hand

    There are more completions. To see them, use --count or --all.

It prints three completions, unless you give `--count N` or `--all`. `--brief` prints only the
patterns, and `--distinct` lists [each pattern once](#each-pattern-once). With no file, it reads
standard input. It exits with 0 if there's a completion, 1 if there's none, 2 for a mistake in the
sheet or the options, and 3 if the output couldn't be written.

## The sheet

A sheet has a `clubs` line, and a `juggler NAME` line for each performer. A name is one word, and
`#` starts a comment. Any mix of line breaks will do, as in text that's pasted from another program.
Of the lines below a juggler, only `throws` is required.

| Line | Meaning |
|-|-|
| `throws 4.5>Ben ? 3` | One throw for each beat of the pattern. Everyone has the same number. |
| `offset 1/2` | How long after the count their beats fall: 0 (the default), or a fraction of a beat. |
| `hand left` | The hand that throws first, if not the right. The hands then take turns. |
| `max 5` | Their longest throw of any kind. |
| `selfs 2..4` | The range for throws to themselves. `2..`, `..4` and `3` are ranges too. |
| `passes 3..4.5` | The range for throws to others. |
| `catches ..4` | The range for passes to them. |
| `partners Ben Cy` | Who they may pass to, if not everyone. With no names, they don't pass. |
| `want 2..3 passes` | How often they throw or catch something. See [below](#how-much-passing). |

`max`, `selfs` and `passes` limit what a juggler throws. Only `catches` limits what's passed to
them, so `max 3` alone doesn't stop a juggler being sent a 5.

A throw's duration is the number of beats until its club is thrown again. Numbers are exact, and
are written as `3`, `3.5`, `10/3` or `3+1/3`.

| Fixed | Blank | Goes to |
|-|-|-|
| `3` | `?s` | the thrower; `0` is an empty hand |
| `3.5>Ben` | `?>Ben` | Ben |
| `3.5p` | `?p` | any other juggler |
| | `?` | anyone |

An empty hand isn't a throw, so you can fix a `0` whatever that juggler's limits are. It can't be
passed, and it allows nothing more in the blanks. A blank may be an empty hand only if the juggler's
`selfs` starts at 0. So `selfs 0` allows empty hands, and `selfs ..4` doesn't. For passes only,
write each blank as `?p`.

## How much passing

Limits say what a juggler can throw. `want` and `together` say how often, and with whom. This is the
start of examples/four-together.txt:

    clubs 12
    together

    juggler Ann
      selfs 2..4
      passes 3..4
      throws ? ? ? ?
      want 2 passes
      want 1 pass of 4 to Cy

With Ben, Cy and Di added, its first completion is:

    Ann  3  3  4>Cy   3>Ben
    Ben  3  3  3      3>Ann
    Cy   3  3  3      3>Di
    Di   3  3  3>Ann  2

A juggler may have any number of `want` lines:

    want HOW_MANY KIND [of DURATIONS] [to NAME | from NAME]

| Part | Meaning |
|-|-|
| `HOW_MANY` | A range of whole numbers up to 1,000,000, such as `3`, `2..3`, `1..` or `..1`. |
| `KIND` | `selfs`, `passes`, `throws` (both of those) or `catches` (passes to them). The singular will do. |
| `of 4.5..` | Only those whose duration is in this range. |
| `to Ben` | Only the passes to that other juggler. |
| `from Cy` | Only the catches from that other juggler. |

It counts one lap, which is once through the `throws` line. Fixed throws count, and an empty hand
never does.

`together` goes once, anywhere on the sheet. The passes then have to link all the jugglers into one
group, directly or through others.

You get the completions that the sheet has without these lines, in the same order, less those that
fail one. If they leave none, the message names the first line from the top that can't be met along
with those above it, so that's the one to relax. If the sheet has none even without them, you're
told why, as usual.

## Each pattern once

`4 2 3`, `2 3 4` and `3 4 2` are three completions, but one pattern, started on different beats.
`--distinct` lists each pattern once. Two jugglers half a beat apart, with 7 clubs, five blanks
each, `selfs 2..4` and `passes 3..4.5`, then get 741 patterns in place of 3,693 completions.

- Two completions are the same pattern if one becomes the other when everyone starts the same whole
  number of beats later. Hands don't matter. Swapping two jugglers' parts makes another pattern.
- Patterns come in the order in which they first appear without the option. `--count`, `--all` and
  the closing line count patterns.
- Each is shown from the start that reads highest, so `5 3 1` and not `1 5 3`. The rows are read
  left to right, from the top down. At the first throw that differs, the longer one wins, then a
  pass over a self, and then the catcher who's earlier on the sheet.
- Only the starts that fit the sheet are considered, so what you fixed stays where you wrote it.
  `throws 1 ? ?` gives `1 5 3`.
- The starting clubs and instructions are for the start that's shown. Each juggler still begins with
  the hand that the sheet gives.

## How long it takes

Most sheets of a real size are answered in under a second, but some will always be hard. The search
has no time limit, and prints nothing until it has a completion or a reason.

These times are for a release build to print three completions or a refusal, and your machine's will
differ. Each juggler has the lines that are shown. "Narrow" stands for `selfs 2..4` and
`passes 3..4`, and a *feed* is a troupe in which most jugglers pass only to one or two feeders.

### Quick sheets

| Jugglers | Clubs | Blanks each | Lines | Time |
|-|-|-|-|-|
| 6 | 20 | 6 | narrow, `want 3 passes`, `together` | under 0.1 seconds, with `--distinct` or without |
| 6 | 20 | 30 | narrow, `want 15 passes`, `together` | 0.3 seconds |
| 20 | 66 | 10 | narrow, `want 5 passes`, `together` | 1 second |
| 20 | 70 | 100 | `max 5`, and offsets in twentieths of a beat | 0.3 seconds |

Small feeds are quick too, wherever the feeders are on the sheet. Of 61,000 drawn feeds with up to
six jugglers and up to seven beats, the slowest took 1.2 seconds.

### Slow sheets with `want` or `together`

Exact counts are slow when they can only just be met, or just not, for a reason such as odd and
even. That's most likely when everyone may pass to everyone, and all have the same `want` lines.

| Jugglers | Clubs | Blanks each | Lines | Time |
|-|-|-|-|-|
| 6 | 19 | 7 | narrow, `want 3 throws of 4`, `want 0 catches of 4`, `together` | 4 seconds |
| 6 | 18 | 8 | narrow, `want 4.. throws of 4`, `want 1 catch of 4`, `together` | 26 seconds |
| 8 | 26 | 5 | narrow, `want 2 selfs of 4`, `together` | no answer after a minute |
| 6 | 19 | 6 | `max 5`, `throws ? ?p ? ? ? ?`, `want 4 throws of 3`, `want 1 pass` | no answer after 7 minutes |

Long patterns and large troupes are slow, however little is wanted, and can take minutes or longer.

| Jugglers | Clubs | Blanks each | Lines | Time |
|-|-|-|-|-|
| 6 | 20 | 50 | narrow, `want 25 passes`, `together` | 2 seconds |
| 6 | 20 | 100 | narrow, `want 50 passes`, `together` | 30 seconds |
| 20 | 66 | 100 | narrow, `want 1.. passes`, `together` | 35 seconds, and 300 MB |

Three more kinds can take minutes or longer:

- A larger feed with exact counts is slow now and then. Eight jugglers with 29 clubs, nine blanks,
  `max 5`, `want 4 selfs of 3` and `want 2 throws of 4` take 12 seconds when the first is the
  feeder.
- A sheet with over about 2,400 throws is only sifted, one completion at a time, so unless an early
  one fits, it may never finish. That starts sooner if there are hundreds of jugglers or thousands
  of `want` lines. Two jugglers with 7 clubs, 1,300 blanks, narrow limits and `want 650 passes` had
  no answer after a minute.
- A thousand clubs or more with no `max` leave very many throws to try. Three jugglers with 1,003
  clubs, seven blanks and `want 6 selfs of 3` take 4 seconds.

### Other slow sheets

- Time grows with at least the square of the number of throws, and so does memory if there are no
  limits. Ten jugglers with 35 clubs, 100 blanks and no limits take a second and 200 MB.
- Tight limits occasionally leave the search very many dead ends, which it remembers in up to 250 MB
  more. Take a ring of twenty jugglers who each pass only to the next, with 75 clubs, four blanks
  and `selfs 2..3`. If the first ten have `passes 6` and the rest `passes 5..6`, there's no second
  completion after a minute.
- `--all` is slow if there are very many completions. Four jugglers with 12 clubs, three blanks,
  narrow limits, `want 2 passes` and `together` have 142,308, which take 4 seconds with `--brief`.
- `--distinct` still goes through the repeats, up to one for each beat of a pattern. That shows on a
  very long sheet that has hardly any patterns. One juggler with 3 clubs, 500 blanks, `selfs 2..4`
  and `want 1 self of 4` has only one, and it takes 12 seconds to say so. One with 10,000 blanks and
  `max 5` takes 3 seconds, about twice as long as without the option. The patterns that were listed
  aren't kept, so `--all` takes no more memory with it.

## What's proved, and what's tested

The proofs cover what the command works out, for a sheet of any size. They don't cover reading your
sheet, or writing the answer out as patterns and cards. Nor do they say that an answer will come, or
how soon.

It's proved that in every completion, with `--distinct` or without:

- Every beat on which a juggler throws receives exactly one club, and an empty hand receives none.
- The pattern uses exactly the requested number of clubs, and the jugglers start with that many.
- Every duration and catcher that the coach fixed is kept.
- Every throw is within its thrower's limits, and every pass is within its catcher's `catches`.
  A 0 that the coach fixed isn't a throw.
- A blank is always filled within those limits, and is only left as an empty hand if its juggler's
  `selfs` starts at 0.
- Every `want` line is met, and so is `together`, which leaves nobody in a troupe without a pass.
  The other points here hold whatever is wanted.
- Each starting club is with the right juggler, for the right beat. From the first beat on, whoever
  throws has exactly one club for it, held from the start or caught, and an empty hand has none.

It's also proved that:

- The search misses no completion that meets the `want` and `together` lines, and returns none
  twice. So "no completion" is only said when there is none, and "those are all" gives the true
  number.
- When `--distinct` gets to the end of its list, every pattern has been shown exactly once, and the
  closing line gives their number. No other start that fits the sheet reads higher than the one
  shown.
- No limit rules out an empty hand that the coach fixed.
- A juggler's hands take turns, starting with the one that the sheet gives. That a card names the
  right one for each throw, catch and starting club is only tested.

The rest is only tested:

- Reading the sheet and printing the patterns are tested on generated sheets of up to six throws,
  with any mix of line breaks. The command's output is compared with a brute-force model.
- Everything that's written on the cards is compared with the sheet and the printed pattern,
  including the beats, throws, catchers and starting clubs. Simulated performers then act the cards
  out.
- Tests check the reason that's given when there is no completion, including the line that it names.
  They also check the order of the completions and of the patterns, the line that says there are
  more, and the exit codes.
- It's only tested that the command finishes, and doesn't crash. The proofs say nothing about a run
  that doesn't. Overflows and indexes that the compiler can't rule out are checked as it runs. The
  search is tried on generated acts of 12 to 60 throws that are known to have a completion.
- Speed is tested by timing several hundred feeds and some large troupes.
  [Some sheets are still slow](#how-long-it-takes).

The search uses two unproved shortcuts to spot dead ends, one for the number of clubs and one for
`want` and `together`. A proved check confirms each dead end that they find. So a slip in them could
slow or stop the command, but couldn't make it skip a completion.

## Finding your way in the code

NOTES.md has the rules that must always hold, and the smaller ones that this page leaves out. To
check a change, run `stet prove --thorough`, and then `stet test --thorough --scripts`.

- src/rules.stet states the rules for the proofs, whose lemmas are in src/theorems.stet and
  src/proofs/.
- src/sheet.stet reads a sheet, and src/routes.stet solves its landing congruences.
- src/search.stet backtracks through the throws, in the order that src/order.stet gives.
  src/lookahead.stet steers it away from dead ends.
- src/planner.stet does that for `want` and `together`. It gives the sums in src/tallies.stet to
  src/solver.stet, and src/linear.stet says what solves them. src/blame.stet turns each of the
  solver's dead ends into a lesson, which src/refutation.stet confirms.
- src/listing.stet decides which completions are shown, and src/rotations.stet finds a pattern's
  other starts for `--distinct`.
- src/report.stet writes the patterns and the cards, and src/obstacle.stet says why there are none.
- src/main.tests and src/command/ test the whole command, and src/model.tests is the brute-force
  model. The scripts in test/ time the built program. Tests write their sheets with
  src/shorthand.tests, and scripts with test/helpers.sh.
