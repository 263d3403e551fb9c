#!/bin/sh
# Runs the built program on troupes with `want` and `together` lines, and times the ticket's.
set -eu

# Writes a sheet of blanks with `together` on line 2: troupe CLUBS JUGGLERS PERIOD WANT LAST_WANT.
troupe() {
  awk -v clubs="$1" -v jugglers="$2" -v period="$3" -v want="$4" -v last="$5" 'BEGIN {
    print "clubs " clubs "\ntogether"
    for (j = 1; j <= jugglers; j++) {
      printf "juggler J%d\nselfs 2..4\npasses 3..4\nthrows", j
      for (beat = 0; beat < period; beat++) printf " ?"
      print "\nwant " (j < jugglers ? want : last)
    }
  }' > sheet
}

# Runs the sheet: expect_answer SECONDS EXIT_CODE TEXT. Only processor time counts, so a busy
# machine doesn't fail it.
expect_answer() {
  code=0
  (ulimit -t "$1" && exec "$PROGRAM" sheet) > out 2>&1 || code=$?
  if [ "$code" != "$2" ] || ! grep -qF -- "$3" out; then
    echo "expected exit code $2 and '$3' within $1 s, but got $code: $(tail -n 1 out)"
    exit 1
  fi
}

for clubs in 18 19 20 21; do
  troupe "$clubs" 6 6 '3 passes' '3 passes'
  expect_answer 2 0 'Completion 3'
  troupe "$clubs" 6 6 '3 passes' '7 passes'
  expect_answer 2 1 "line 32 can't be met"
done

# Exact counts that can only just not be met.
{
  echo 'clubs 22'
  for juggler in 1 2 3 4 5 6; do
    printf '%s\n' "juggler J$juggler" 'max 4' 'throws ? ? ? ? ? ?p ? ?' \
      'want 3.. throws of ..3' 'want 1 pass'
  done
} > sheet
expect_answer 2 1 "line 16 can't be met"

# Longer patterns and larger troupes, with time to spare.
troupe 20 6 20 '10 passes' '10 passes'
expect_answer 20 0 'Completion 3'
troupe 40 12 6 '3 passes' '3 passes'
expect_answer 20 0 'Completion 3'
troupe 7 2 150 '75 passes' '75 passes'
expect_answer 20 0 'Completion 3'
troupe 7 2 150 '75 passes' '74 passes'
expect_answer 20 1 "line 12 can't be met"
troupe 18 6 100 '1.. selfs' '1.. passes'
expect_answer 20 0 'Completion 3'

# This is too long to plan at all.
troupe 3 1 5000 '' '1 self of 4'
expect_answer 20 0 'Completion 3'
