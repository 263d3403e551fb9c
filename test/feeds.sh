#!/bin/sh
# Times the built program on feeds, which a coach tries with the troupe waiting.
set -eu

# Writes a sheet of blanks: feed CLUBS JUGGLERS PERIOD FEEDERS LINES. The FEEDERS pass only to the
# others, who pass only to them. Everyone gets the LINES, which have `;` between them.
feed() {
  awk -v clubs="$1" -v jugglers="$2" -v period="$3" -v feeders="$4" -v lines="$5" 'BEGIN {
    split("Ann Ben Cy Di Ed Flo Gus", names)
    print "clubs " clubs
    for (j = 1; j <= jugglers; j++) {
      printf "juggler %s\npartners", names[j]
      for (k = 1; k <= jugglers; k++) {
        if ((feeders ~ names[j]) != (feeders ~ names[k])) printf " %s", names[k]
      }
      printf "\nthrows"
      for (beat = 0; beat < period; beat++) printf " ?"
      print "\n" lines
    }
  }' | tr ';' '\n' > sheet
}

# Edits the sheet with a sed script.
change() {
  sed "$1" sheet > changed
  mv changed sheet
}

add_together() { change '1s/$/\ntogether/'; }

give_up() {
  echo "$1: $(tail -n 1 out)"
  tr '\n' ';' < sheet
  exit 1
}

# Runs the sheet, and sets `code`. Only processor time counts, so a busy machine doesn't fail it.
answer() {
  code=0
  (ulimit -t 2 && exec "$PROGRAM" sheet --brief) > out 2>&1 || code=$?
  [ "$code" -le 1 ] || give_up "no answer within 2 s, but exit code $code"
}

expect_answer() {
  answer
  [ "$code" = "$1" ] && grep -qF -- "$2" out || give_up "expected exit code $1 and '$2'"
}

# Expects a refusal that names the last of a juggler's lines.
expect_blame() {
  line=$(awk -v name="$1" '$1 == "juggler" { is_theirs = $2 == name } is_theirs { last = NR }
    END { print last }' sheet)
  expect_answer 1 "line $line can't be met"
}

narrow='selfs 2..4;passes 3..4'

feed 18 6 7 Ann "$narrow"
change '4s/.*/throws ? ?s ? ? ? ? ?\nwant 2 selfs of 2/'
add_together
expect_answer 0 'Completion 3'

feed 16 5 6 Ann 'max 5'
change '5s/$/\nwant 2 passes/'
add_together
expect_blame Ann

feed 21 6 7 'Ann Ben' "$narrow;want 1 pass"
add_together
expect_blame Ben

# Ann has too few beats to pass to everyone: too_short CLUBS JUGGLERS PERIOD LINES.
too_short() {
  feed "$1" "$2" "$3" Ann "$4"
  add_together
  expect_answer 1 "line 2 can't be met"
}

too_short 18 6 3 'max 4'
too_short 20 6 3 'max 5'
too_short 21 7 4 "$narrow"

feed 18 6 7 Ann "$narrow;want 4 selfs of 3"
expect_blame Ed
feed 18 6 6 Ann "$narrow;want 3 selfs of 3"
expect_blame Ed
feed 18 6 4 Ann "$narrow;want 1 self of 3"
expect_blame Ed
feed 23 6 5 'Ann Ben' 'max 5;want 4 selfs of 4'
expect_blame Ed
feed 20 6 5 Ann 'max 5;want 2 selfs of 4'
expect_answer 0 'Completion 3'
feed 21 6 5 Ann 'max 5;want 2 selfs of 2'
expect_answer 0 'Completion 3'

# Where the feeders are on the sheet makes no difference to whether there's a completion:
# expect_alike FEEDERS OTHER_FEEDERS LINES.
expect_alike() {
  feed "$clubs" 6 "$period" "$1" "$3"
  answer
  expected=$code
  feed "$clubs" 6 "$period" "$2" "$3"
  expect_answer "$expected" ''
}

# With one feeder, `together` means that everyone catches a pass.
expect_all_fed() {
  feed "$clubs" 6 "$period" "$1" "$2;want 1.. catches"
  answer
  expected=$code
  mv out all_catch
  feed "$clubs" 6 "$period" "$1" "$2"
  add_together
  expect_answer "$expected" ''
  [ "$code" = 1 ] || cmp -s out all_catch || give_up 'the completions differ'
}

# Six jugglers want all but a few of their throws as selfs of one duration. The clubs go round from
# 17 to 23.
clubs=17
for period in 4 5 6 7; do
  for limits in "$narrow" 'max 5'; do
    for duration in 2 3 4; do
      for others in 1 2 3; do
        want="want $((period - others)) selfs of $duration"
        expect_alike Ann Flo "$limits;$want"
        expect_alike 'Ann Ben' 'Cy Flo' "$limits;$want"
        expect_all_fed Di "$limits;want ..$others selfs of $duration"
        clubs=$((17 + (clubs - 16) % 7))
      done
    done
  done
done
