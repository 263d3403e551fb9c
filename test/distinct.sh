#!/bin/sh
# Times the built program with --distinct, on troupes of a real size and on far larger ones.
set -eu
. "$(dirname "$0")/helpers.sh"

limits='selfs 2..4;passes 3..4.5'
troupe 7 2 5 "$limits"
stagger 2
expect_answer 2 0 'Those are all 3693 completions.' --all --brief
expect_answer 2 0 'Those are all 741 completions.' --all --brief --distinct

for clubs in 18 19 20 21; do
  troupe "$clubs" 6 6 "$limits"
  expect_answer 2 0 'Completion 3' --distinct
  troupe "$clubs" 6 6 "$limits;want 3 passes"
  echo together >> sheet
  expect_answer 2 0 'Completion 3' --distinct
done

troupe 70 20 100 'max 5'
stagger 20
expect_answer 20 0 'Completion 3' --distinct
troupe 3 1 10000 'max 5'
expect_answer 40 0 'Completion 3' --distinct --brief

# This has the most clubs and the finest offset that a sheet may have.
troupe 1000000 2 3 ''
stagger 1000000
expect_answer 20 0 'club 1000000 for beat' --distinct --count 1

# All but the first of its 150 completions are repeats.
troupe 6 2 150 'selfs 3;passes 3;want 1 pass'
expect_answer 20 0 'That is the only completion.' --distinct
