#!/bin/sh
# Moves large herds across maps of a million cells, with the default faults.
set -eu

# Two paddocks in opposite corners of open ground, with a water point every 50 cells.
awk 'BEGIN {
  for (row = 0; row < 1000; row++) {
    for (column = 0; column < 1000; column++) {
      symbols = row < 250 && column < 250 ? "aA" : row >= 750 && column >= 750 ? "bB" : ".w"
      printf "%s", substr(symbols, row % 50 == 10 && column % 50 == 10 ? 2 : 1, 1)
    }
    print ""
  }
}' > plain
"$PROGRAM" plan plain > out
grep -q 'the new paddock: 62,500 cells' out
"$PROGRAM" run plain --collars 2000 > out
grep -q 'The move is complete' out

# One lane that winds through the whole map, and has some 25,000 stages.
awk 'BEGIN {
  for (row = 0; row <= 1000; row++) {
    for (column = 0; column <= 1000; column++) {
      if (row == 0 && column == 0) symbol = "A"
      else if (row == 1000 && column == 1000) symbol = "B"
      else if (row % 2 == 1) symbol = column == (row % 4 == 1 ? 1000 : 0) ? "." : "#"
      else symbol = column % 20 == 10 ? "w" : "."
      printf "%s", symbol
    }
    print ""
  }
}' > maze
"$PROGRAM" plan maze > out
grep -q 'Stage 25[0-9][0-9][0-9], the new paddock' out
"$PROGRAM" run maze --ticks 3000000 > out
grep -q 'The move is complete' out
