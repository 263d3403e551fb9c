#!/bin/sh
# Tests the output and exit codes of the built program, $PROGRAM. It runs in an empty folder.
set -eu

# Runs a command, saves what it prints in the files out and err, and checks its exit code.
expect_exit() {
  expected_code=$1
  shift
  code=0
  "$@" > out 2> err || code=$?
  if [ "$code" != "$expected_code" ]; then
    echo "$*: expected exit code $expected_code, but got $code: $(cat err)"
    exit 1
  fi
}

expect_text() {
  grep -qF -- "$2" "$1" || { echo "expected '$2' in $1, but got: $(cat "$1")"; exit 1; }
}

cat > sheet <<END
clubs 10
juggler Ann
  throws ?>Ben 3
juggler Ben
  offset 1/3
  max 4
  throws ?>Cy 3
juggler Cy
  offset 2/3
  max 4
  throws ?>Ann 3
END
expect_exit 0 "$PROGRAM" sheet
expect_text out 'Ben  3+1/3>Cy'

if [ -c /dev/full ]; then
  expect_exit 3 sh -c '"$PROGRAM" sheet > /dev/full'
  expect_text err 'the output is incomplete'
fi

printf 'clubs 3\njuggler Ann\nthrows 4\n' > sheet
expect_exit 1 "$PROGRAM" sheet
expect_text err 'no completion'

expect_exit 2 "$PROGRAM" missing
expect_text err 'no such file or folder'

expect_exit 0 "$PROGRAM" --help
expect_text out usage
