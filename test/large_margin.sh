#!/bin/sh
# Tries the narrowest and widest margins on a map of 1,500 by 1,500.
set -eu
. "$(dirname "$0")/helpers/maps.sh"

# The widest lane has as many stages as the narrowest, and a herd can follow it within a limit.
draw_troughs > troughs
"$PROGRAM" plan troughs --margin 0 > narrow
"$PROGRAM" plan troughs --margin 50 > wide
[ "$(grep -c '^Stage' narrow)" = "$(grep -c '^Stage' wide)" ]
"$PROGRAM" run troughs --margin 50 --max-walk 25 --ticks 100000 > out
grep -q 'The move is complete' out
