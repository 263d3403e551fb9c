#!/bin/sh
# Runs the built program on acts that are far larger than any real one.
set -eu
. "$(dirname "$0")/helpers.sh"

troupe 70 20 100 'max 5'
stagger 20
expect_answer unlimited 0 'Completion 3'
expect_result 0 'club 70 for beat'

troupe 3 1 10000 'max 5'
expect_answer unlimited 0 'Completion 3' --brief

# This has the most clubs and the finest offset that a sheet may have.
troupe 1000000 2 3 ''
stagger 1000000
expect_answer unlimited 0 'club 1000000 for beat' --count 1

# Two selfs or two passes share the clubs, with at least one for each throw.
troupe 100000 2 1 ''
expect_answer unlimited 0 'Those are all 199998 completions.' --all --brief

# One throw more than a sheet may have is refused.
troupe 3 1 1000001 ''
expect_answer unlimited 2 'there are more than 1,000,000 throws'
