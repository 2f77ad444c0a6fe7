#!/bin/sh
# Makes up a train with the built program, $PROGRAM, and checks its output and exit codes.
set -eu

yard() { "$PROGRAM" depot "$@"; }

expect_exit() {
  expected=$1
  shift
  code=0
  "$@" 2> err || code=$?
  [ "$code" = "$expected" ] || { echo "$*: exit code $code, not $expected: $(cat err)"; exit 1; }
}

yard init
yard track IN
yard train Q --max-weight 100 --max-length 100
printf 'A 10 1\nB 20 2\nC 80 3\n' | yard arrive IN
yard cut B Q --turn
expect_exit 1 yard couple IN Q

printf '1 C 80 3 backward\n2 B 20 2 backward\n' > expected
yard list Q | diff expected -

# A change stands even if its report can't be printed.
if [ -w /dev/full ]; then
  expect_exit 4 yard depart Q > /dev/full
  expect_exit 1 yard where C
fi
