#!/bin/sh
# Times the built program on feeds, which a coach tries with the troupe waiting.
set -eu
. "$(dirname "$0")/helpers.sh"

# Writes a troupe whose FEEDERS pass only to the others, who pass only to them:
# feed CLUBS JUGGLERS PERIOD FEEDERS LINES.
feed() {
  troupe "$1" "$2" "$3" "$5"
  names=$(awk '$1 == "juggler" { printf "%s ", $2 }' sheet)
  change awk -v feeders="$4" -v all="$names" 'BEGIN { count = split(all, names) } { print }
    $1 == "juggler" {
      printf "partners"
      for (k = 1; k <= count; k++) {
        if ((feeders ~ $2) != (feeders ~ names[k])) printf " %s", names[k]
      }
      print ""
    }'
}

feed 18 6 7 Ann "$narrow"
change sed '4s/.*/throws ? ?s ? ? ? ? ?/'
give Ann 'want 2 selfs of 2'
add_together
expect_answer 2 0 'Completion 3' --brief

feed 16 5 6 Ann 'max 5'
give Ann 'want 2 passes'
add_together
expect_blame 2 Ann

feed 21 6 7 'Ann Ben' "$narrow;want 1 pass"
add_together
expect_blame 2 Ben

# Ann has too few beats to pass to everyone: too_short CLUBS JUGGLERS PERIOD LINES.
too_short() {
  feed "$1" "$2" "$3" Ann "$4"
  add_together
  expect_answer 2 1 "line 2 can't be met"
}

too_short 18 6 3 'max 4'
too_short 20 6 3 'max 5'
too_short 21 7 4 "$narrow"

feed 18 6 7 Ann "$narrow;want 4 selfs of 3"
expect_blame 2 Ed
feed 18 6 6 Ann "$narrow;want 3 selfs of 3"
expect_blame 2 Ed
feed 18 6 4 Ann "$narrow;want 1 self of 3"
expect_blame 2 Ed
feed 23 6 5 'Ann Ben' 'max 5;want 4 selfs of 4'
expect_blame 2 Ed
feed 20 6 5 Ann 'max 5;want 2 selfs of 4'
expect_answer 2 0 'Completion 3' --brief
feed 21 6 5 Ann 'max 5;want 2 selfs of 2'
expect_answer 2 0 'Completion 3' --brief

# Runs the sheet, and sets `expected` to whether it has a completion, as an exit code.
take_as_expected() {
  run 2 "$PROGRAM" sheet --brief
  [ "$code" -le 1 ] || give_up "Expected an answer within 2 s, but got exit code $code"
  expected=$code
}

# Where the feeders are on the sheet makes no difference to whether there's a completion:
# expect_alike FEEDERS OTHER_FEEDERS LINES.
expect_alike() {
  feed "$clubs" 6 "$period" "$1" "$3"
  take_as_expected
  feed "$clubs" 6 "$period" "$2" "$3"
  expect_answer 2 "$expected" '' --brief
}

# With one feeder, `together` means that everyone catches a pass.
expect_all_fed() {
  feed "$clubs" 6 "$period" "$1" "$2;want 1.. catches"
  take_as_expected
  mv out all_catch
  feed "$clubs" 6 "$period" "$1" "$2"
  add_together
  expect_answer 2 "$expected" '' --brief
  [ "$code" = 1 ] || cmp -s out all_catch || give_up 'The completions differ'
}

# Six jugglers want all but a few of their throws as selfs of one duration. The clubs go round from
# 17 to 23.
clubs=17
for period in 4 5 6 7; do
  for limits in "$narrow" 'max 5'; do
    for duration in 2 3 4; do
      for others in 1 2 3; do
        want="want $((period - others)) selfs of $duration"
        expect_alike Ann Flo "$limits;$want"
        expect_alike 'Ann Ben' 'Cy Flo' "$limits;$want"
        expect_all_fed Di "$limits;want ..$others selfs of $duration"
        clubs=$((17 + (clubs - 16) % 7))
      done
    done
  done
done
