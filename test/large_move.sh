#!/bin/sh
# Moves large herds across maps of a million cells, with the default faults.
set -eu
. "$(dirname "$0")/helpers/maps.sh"

# Two paddocks in opposite corners of open ground, with a water point every 50 cells.
draw_map 1000 'function symbol(r, c,   symbols) {
  symbols = r < 250 && c < 250 ? "aA" : r >= 750 && c >= 750 ? "bB" : ".w"
  return substr(symbols, r % 50 == 10 && c % 50 == 10 ? 2 : 1, 1)
}' > plain
"$PROGRAM" plan plain > out
grep -q 'the new paddock: 62,500 cells' out
"$PROGRAM" run plain --collars 2000 > out
grep -q 'The move is complete' out

# One lane that winds through the whole map, and has some 25,000 stages.
draw_map 1001 'function symbol(r, c) {
  if (r + c == 0) return "A"
  if (r + c == 2000) return "B"
  if (r % 2 == 1) return c == (r % 4 == 1 ? 1000 : 0) ? "." : "#"
  return c % 20 == 10 ? "w" : "."
}' > maze
"$PROGRAM" plan maze > out
grep -q 'Stage 25[0-9][0-9][0-9], the new paddock' out
"$PROGRAM" run maze --ticks 3000000 > out
grep -q 'The move is complete' out
