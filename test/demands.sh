#!/bin/sh
# Times the built program on troupes with `want` and `together` lines.
set -eu
. "$(dirname "$0")/helpers.sh"

# Writes a sheet with `together`, on which everyone has one `want`, and the last has another:
# wanting CLUBS JUGGLERS PERIOD WANT LAST_WANT.
wanting() {
  troupe "$1" "$2" "$3" "$narrow;want $4"
  change sed "\$s/.*/want $5/"
  add_together
}

# A coach would try these with the troupe waiting.
for clubs in 18 19 20 21; do
  wanting "$clubs" 6 6 '3 passes' '3 passes'
  expect_answer 2 0 'Completion 3'
  wanting "$clubs" 6 6 '3 passes' '7 passes'
  expect_blame 2 Flo
done

# Exact counts that can only just not be met.
troupe 22 6 8 'max 4;want 3.. throws of ..3;want 1 pass'
change sed 's/^throws.*/throws ? ? ? ? ? ?p ? ?/'
expect_blame 2 Cy

# Longer patterns and larger troupes, with time to spare.
wanting 20 6 20 '10 passes' '10 passes'
expect_answer 20 0 'Completion 3'
wanting 40 12 6 '3 passes' '3 passes'
expect_answer 20 0 'Completion 3'
wanting 7 2 150 '75 passes' '75 passes'
expect_answer 20 0 'Completion 3'
wanting 7 2 150 '75 passes' '74 passes'
expect_blame 20 Ben
wanting 18 6 100 '1.. selfs' '1.. passes'
expect_answer 20 0 'Completion 3'

# This is too long to plan at all.
troupe 3 1 5000 "$narrow;want 1 self of 4"
add_together
expect_answer 20 0 'Completion 3'
