#!/bin/sh
# Bills, sorts and weighs the cars in old_yard/, which a build from before destinations wrote. Its
# track OUT is empty. IN has C1 to C32 in two full leaves, and has been reversed.
set -eu

yard() { "$PROGRAM" depot "$@"; }

mkdir depot
cp "$(dirname "$0")"/old_yard/* depot
[ "$(yard check)" = "sound: 2 lines, 32 cars, 11 pages (0 free)" ]

for car in C1 C16 C17; do yard bill $car CHI; done
yard sort IN CHI=OUT

cat > expected << END
1 C17 1017 217 backward to CHI
2 C16 1016 216 backward to CHI
3 C1 101 21 backward to CHI
END
yard list OUT | diff expected -
yard tally IN | grep '^no destination: 29 cars'
yard check | grep '^sound: 2 lines, 32 cars'

# Start again, so that a weighing is the first change to the old pages.
cp "$(dirname "$0")"/old_yard/* depot
yard list IN | sed 's/ C16 1016 / C16 90000 /' > expected
yard weigh C16 90000
yard list IN | diff expected -
yard list IN | grep '^17 C16 90000 216 backward$'
[ "$(yard check)" = "sound: 2 lines, 32 cars, 11 pages (0 free)" ]
