#!/bin/sh
# Runs the built program with --distinct, on the ticket's troupes and on far larger ones.
set -eu

# Writes a sheet of blanks: troupe CLUBS JUGGLERS PERIOD PARTS LINES. The offsets are in PARTS of a
# beat, and each juggler gets the LINES, which have `;` between them.
troupe() {
  awk -v clubs="$1" -v jugglers="$2" -v period="$3" -v parts="$4" -v lines="$5" 'BEGIN {
    print "clubs " clubs
    for (j = 0; j < jugglers; j++) {
      printf "juggler J%d\noffset %d/%d\n%s\nthrows", j, j % parts, parts, lines
      for (beat = 0; beat < period; beat++) printf " ?"
      print ""
    }
  }' | tr ';' '\n' > sheet
}

# Runs the sheet: expect_answer SECONDS TEXT OPTION... Only processor time counts, so a busy machine
# doesn't fail it.
expect_answer() {
  seconds=$1 text=$2 code=0
  shift 2
  (ulimit -t "$seconds" && exec "$PROGRAM" sheet "$@") > out 2>&1 || code=$?
  if [ "$code" != 0 ] || ! grep -qF -- "$text" out; then
    echo "expected '$text' within $seconds s, but got exit code $code: $(tail -n 1 out)"
    exit 1
  fi
}

limits='selfs 2..4;passes 3..4.5'
troupe 7 2 5 2 "$limits"
expect_answer 2 'Those are all 3693 completions.' --all --brief
expect_answer 2 'Those are all 741 completions.' --all --brief --distinct

for clubs in 18 19 20 21; do
  troupe "$clubs" 6 6 1 "$limits"
  expect_answer 2 'Completion 3' --distinct
  troupe "$clubs" 6 6 1 "$limits;want 3 passes"
  echo together >> sheet
  expect_answer 2 'Completion 3' --distinct
done

troupe 70 20 100 20 'max 5'
expect_answer 20 'Completion 3' --distinct
troupe 3 1 10000 1 'max 5'
expect_answer 40 'Completion 3' --distinct --brief

# This has the most clubs and the finest offset that a sheet may have.
troupe 1000000 2 3 1000000 ''
expect_answer 20 'club 1000000 for beat' --distinct --count 1

# All but the first of its 150 completions are repeats.
troupe 6 2 150 1 'selfs 3;passes 3;want 1 pass'
expect_answer 20 'That is the only completion.' --distinct
