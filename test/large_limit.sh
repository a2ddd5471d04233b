#!/bin/sh
# Tries limits on the walk to water on maps of 1,500 by 1,500.
set -eu
. "$(dirname "$0")/helpers/maps.sh"

# Takes a map, a limit that it refuses, and the smallest limit that the refusal should give.
expect_refusal() {
  code=0
  "$PROGRAM" plan "$1" --max-walk "$2" 2> err || code=$?
  [ "$code" = 1 ]
  grep -q "the water is too far apart.* The smallest limit that allows the move is $3\.$" err
}

draw_troughs > troughs
expect_refusal troughs 24 25
"$PROGRAM" run troughs --max-walk 25 --ticks 100000 > out
grep -q 'The move is complete' out
"$PROGRAM" plan troughs --max-walk 1000000 > out
grep -q 'the new paddock: 441 cells.*the longest walk to water is 20 steps' out

# A slanting stream gives both searches a long shore, with water at every row. How long a shore may
# take is checked by tight_limit.sh and random_shores.sh.
draw_plain 'r > 20 && c == int(r / 2)' > stream
expect_refusal stream 200 365
"$PROGRAM" plan stream --max-walk 365 > out
grep -q 'the new paddock: 441 cells' out
