#!/bin/sh
# Tests the output and exit codes of the built program, $PROGRAM. It runs in an empty folder.
set -eu

# Runs a command, saves what it prints in the files out and err, and checks its exit code.
expect_exit() {
  expected_code=$1
  shift
  code=0
  "$@" > out 2> err || code=$?
  if [ "$code" != "$expected_code" ]; then
    echo "$*: expected exit code $expected_code, but got $code: $(cat err)"
    exit 1
  fi
}

expect_text() {
  grep -qF -- "$2" "$1" || { echo "expected '$2' in $1, but got: $(cat "$1")"; exit 1; }
}

printf 'Aa..bB\n' > lane
expect_exit 0 "$PROGRAM" plan lane
expect_text out 'Wo...w'

# Separate processes give the same run for the same seed.
expect_exit 0 "$PROGRAM" run lane --seed 7 --trace
expect_text out 'The move is complete'
mv out first
expect_exit 0 "$PROGRAM" run lane --seed 7 --trace
cmp first out

expect_exit 3 "$PROGRAM" run lane --silent 2 --crashes 0
expect_text out 'waiting for collar 2.'

printf 'Aa#bB\n' > cliff
expect_exit 1 "$PROGRAM" run cliff
expect_text err 'impassable ground cuts off the new paddock'

expect_exit 2 "$PROGRAM" plan missing
expect_text err 'no such file or folder'

# A full disk mustn't look like a finished move. Only some systems have this device.
if [ -c /dev/full ]; then
  for command in plan run; do
    expect_exit 4 sh -c '"$0" "$1" lane > /dev/full' "$PROGRAM" "$command"
    expect_text err 'the output is incomplete'
  done
fi

# This trace is too long for a pipe to hold, so the run finds that its reader has gone.
{ "$PROGRAM" run lane --silent 2 --ticks 100000 --trace || echo "$?" > code; } | head -n 1 > out
expect_text code 141

expect_exit 0 "$PROGRAM" --help
expect_text out usage
