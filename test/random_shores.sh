#!/bin/sh
# Draws large maps with a long shore, and checks that no limit takes far longer than a loose one.
set -eu
. "$(dirname "$0")/helpers/maps.sh"
. "$(dirname "$0")/helpers/timing.sh"

# Prints a map of 800 by 800. An odd seed has a lake between the paddocks, and an even one has a
# stream, with a ridge beyond it and a trough behind that. The map may be flipped either way.
draw_shore() {
  draw_map 800 '
    # This gives the same numbers in every awk, which rand() would not.
    function between(low, high) {
      state = state * 16807 % 2147483647
      return low + state % (high - low + 1)
    }

    function by_lake(r, c,   beyond) {
      beyond = sqrt((r - lake_row) ^ 2 + (c - lake_column) ^ 2) - radius
      return r + c == 1598 ? "B" : beyond < 0 ? "#" : beyond < 1.5 ? "w" : "."
    }

    function by_stream(r, c) {
      if (r == goal_row && c == ridge + 5) return "B"
      if (c == int(r * mouth / 800) || (r == trough_row && c == trough_column)) return "w"
      return c == ridge && r < 790 ? "#" : "."
    }

    function symbol(r, c) {
      if (flips_rows) r = 799 - r
      if (flips_columns) c = 799 - c
      return r + c == 0 ? "A" : seed % 2 ? by_lake(r, c) : by_stream(r, c)
    }

    BEGIN {
      seed = '"$1"'
      state = seed * 1000003
      radius = between(150, 280)
      lake_row = radius + between(10, 80); lake_column = radius + between(10, 80)
      mouth = between(250, 550); ridge = mouth + 10; goal_row = between(100, 300)
      trough_row = between(450, 650); trough_column = ridge + between(100, 230)
      flips_rows = between(0, 1); flips_columns = between(0, 1)
    }'
}

for seed in 1 2 3 4 5 6; do
  map=shore_$seed
  draw_shore "$seed" > "$map"
  smallest=$("$PROGRAM" plan "$map" --max-walk 1 2>&1 | sed 's/.*allows the move is \(.*\)\.$/\1/')
  seconds=$(time_allowed "$map")
  for percent in 100 102 110; do
    plan_in_time "$map" $((smallest * percent / 100)) "$seconds"
  done
done
