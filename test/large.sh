#!/bin/sh
# Runs the built program on acts that are far larger than any real one.
set -eu

# Writes a sheet of blanks: troupe CLUBS JUGGLERS PERIOD PARTS LIMIT. The offsets are in PARTS of a beat.
troupe() {
  awk -v clubs="$1" -v jugglers="$2" -v period="$3" -v parts="$4" -v limit="$5" 'BEGIN {
    print "clubs " clubs
    for (j = 0; j < jugglers; j++) {
      printf "juggler J%d\noffset %d/%d\n%s\nthrows", j, j % parts, parts, limit
      for (beat = 0; beat < period; beat++) printf " ?"
      print ""
    }
  }' > sheet
}

expect_line() {
  grep -qF -- "$1" out || { echo "expected '$1', but the output ends: $(tail -n 1 out)"; exit 1; }
}

troupe 70 20 100 20 'max 5'
"$PROGRAM" sheet > out
expect_line 'Completion 3'
expect_line 'club 70 for beat'

troupe 3 1 10000 1 'max 5'
"$PROGRAM" sheet --brief > out
expect_line 'Completion 3'

# This has the most clubs and the finest offset that a sheet may have.
troupe 1000000 2 3 1000000 ''
"$PROGRAM" sheet --count 1 > out
expect_line 'club 1000000 for beat'

# Two selfs or two passes share the clubs, with at least one for each throw.
troupe 100000 2 1 1 ''
"$PROGRAM" sheet --all --brief > out
expect_line 'Those are all 199998 completions.'

# One throw more than a sheet may have is refused.
troupe 3 1 1000001 1 ''
code=0
"$PROGRAM" sheet 2> out || code=$?
[ "$code" = 2 ] || { echo "expected exit code 2, but got $code"; exit 1; }
expect_line 'there are more than 1,000,000 throws'
