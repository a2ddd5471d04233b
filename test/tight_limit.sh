#!/bin/sh
# Plans three maps of 1,500 by 1,500 at their smallest limits, where each needs a detour.
set -eu
. "$(dirname "$0")/helpers/maps.sh"
. "$(dirname "$0")/helpers/timing.sh"

# Takes a map's name, its smallest limit, its route's steps, and the symbol at row r and column c.
check_map() {
  draw_map 1500 'function symbol(r, c) { return r + c == 0 ? "A" : '"$4"' }' > "$1"
  seconds=$(time_allowed "$1")
  plan_in_time "$1" "$2" "$seconds"

  # No leg of these routes doubles back on itself, so each has one more cell than it has steps.
  steps=$(tr -d , < out | awk -F ': ' '/^Stage/ { steps += $2 - 1 } END { print steps }')
  [ "$steps" = "$3" ] || { echo "$1: expected $3 steps, but got $steps"; exit 1; }
}

check_map stream 500 4230 'r == 480 && c == 770 ? "B" \
  : c == int(r / 2) || (r == 1000 && c == 1250) ? "w" : c == 760 && r < 1490 ? "#" : "."'

check_map lake 765 3202 'r + c == 2998 ? "B" \
  : (d = sqrt((r - 450) ^ 2 + (c - 450) ^ 2)) < 400 ? "#" : d < 401.5 ? "w" : "."'

check_map open 300 3000 'r == 1200 && c == 1202 ? "B" \
  : (r <= 1200 && c == int(r / 2)) || (r == 1499 && c == 900) ? "w" : "."'
