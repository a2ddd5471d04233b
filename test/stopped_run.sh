#!/bin/sh
# Stops runs while they're stalled, and checks that their lines were written by then.
set -eu

cat > ridge <<'END'
aaaaaa......##..............bbbbbbb
aaAaaa......##..............bbbbbbb
aaaaaa......##......####....bbbbBbb
aaaaaa.......w......####....bbbbbbb
......##....##..............bbbbbbb
......##....##.....................
END
mkfifo pipe

# Takes a signal, "file" or "pipe", and options that stall the move. The run would go on for days,
# and has 20 seconds to write the same lines as one that ends by itself.
check_stall() {
  signal=$1
  output=$2
  shift 2
  "$PROGRAM" run ridge "$@" | grep '^tick' > expected

  : > file
  if [ "$output" = pipe ]; then cat pipe > file & fi
  "$PROGRAM" run ridge "$@" --ticks 1000000000000 > "$output" &
  run=$!
  for _ in $(seq 200); do
    if cmp -s expected file; then break; fi
    sleep 0.1
  done

  kill -s "$signal" "$run"
  wait
  cmp expected file || { echo "run ridge $*: lines didn't reach the $output"; exit 1; }
}

check_stall TERM file --silent 2@25
[ "$(wc -l < file)" -eq 6 ]
[ "$(head -n 1 file)" = 'tick 21: the coordinator opens stage 1' ]
[ "$(tail -n 1 file)" = 'tick 25: collar 4 adopts stage 1 at row 3, column 3' ]
check_stall TERM pipe --silent 2@25

# The second of two stalls, with a signal that leaves the program no time to write.
check_stall KILL file --silent 2@25-3000 --silent 3@3050
