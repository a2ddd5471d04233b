#!/bin/sh
# Tries limits on the walk to water, and margins, on maps of 1,500 by 1,500.
set -eu

# Prints a map with paddocks in opposite corners, and more water wherever the condition holds.
make_map() {
  awk 'BEGIN {
    for (row = 0; row < 1500; row++) {
      for (column = 0; column < 1500; column++) {
        symbols = row <= 20 && column <= 20 ? "aA" : ".w"
        if (row >= 1450 && row <= 1470 && column >= 1450 && column <= 1470) symbols = "bB"
        is_water = (row == column && (row == 10 || row == 1460)) || ('"$1"')
        printf "%s", substr(symbols, is_water ? 2 : 1, 1)
      }
      print ""
    }
  }'
}

expect_refusal() {
  code=0
  "$PROGRAM" plan "$1" --max-walk "$2" 2> err || code=$?
  [ "$code" = 1 ]
  grep -q "the water is too far apart.* The smallest limit that allows the move is $3\.$" err
}

make_map 'row % 50 == 10 && column % 50 == 10' > troughs
expect_refusal troughs 24 25
"$PROGRAM" run troughs --max-walk 25 --ticks 100000 > out
grep -q 'The move is complete' out
"$PROGRAM" plan troughs --max-walk 1000000 > out
grep -q 'the new paddock: 441 cells.*the longest walk to water is 20 steps' out

# The widest lane has as many stages as the narrowest, and a herd can follow it within a limit.
"$PROGRAM" plan troughs --margin 0 > narrow
"$PROGRAM" plan troughs --margin 50 > wide
[ "$(grep -c '^Stage' narrow)" = "$(grep -c '^Stage' wide)" ]
"$PROGRAM" run troughs --margin 50 --max-walk 25 --ticks 100000 > out
grep -q 'The move is complete' out

# Each water point of a slanting stream is a little nearer to the ground beside it than the last. A
# search that went over that ground again for each one would take minutes.
make_map 'row > 20 && column == int(row / 2)' > stream
expect_refusal stream 200 365
"$PROGRAM" plan stream --max-walk 365 > out
grep -q 'the new paddock: 441 cells' out
