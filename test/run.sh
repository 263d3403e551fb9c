#!/bin/sh
# Tests the output and exit codes of the built program.
set -eu
. "$(dirname "$0")/helpers.sh"

cat > sheet <<END
clubs 10
juggler Ann
  throws ?>Ben 3
juggler Ben
  offset 1/3
  max 4
  throws ?>Cy 3
juggler Cy
  offset 2/3
  max 4
  throws ?>Ann 3
END
expect_answer unlimited 0 'Ben  3+1/3>Cy'

if [ -c /dev/full ]; then
  run unlimited sh -c '"$PROGRAM" sheet > /dev/full'
  expect_result 3 'the output is incomplete'
fi

printf 'clubs 3\njuggler Ann\nthrows 4\n' > sheet
expect_answer unlimited 1 'no completion'

run unlimited "$PROGRAM" missing
expect_result 2 'no such file or folder'

run unlimited "$PROGRAM" --help
expect_result 0 usage
