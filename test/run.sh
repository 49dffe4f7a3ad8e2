#!/bin/sh
# Tests the output and exit codes of the built program, $PROGRAM. It runs in an empty folder.
set -eu

# Runs a command, saves what it prints in the files out and err, and checks its exit code.
expect_exit() {
  expected_code=$1
  shift
  code=0
  "$@" > out 2> err || code=$?
  if [ "$code" != "$expected_code" ]; then
    echo "$*: expected exit code $expected_code, but got $code: $(cat err)"
    exit 1
  fi
}

expect_text() {
  grep -qF -- "$2" "$1" || { echo "expected '$2' in $1, but got: $(cat "$1")"; exit 1; }
}

printf 'gate,tick,duration\n0,16777000,900\n1,16795500,350\n' > events.csv
expect_exit 0 "$PROGRAM" pack events.csv --out gates.dump
expect_exit 0 "$PROGRAM" events gates.dump
diff events.csv out

printf 'athlete\nKeisha\n' > list.csv
expect_exit 0 "$PROGRAM" runs gates.dump --gates 0,10 --start-list list.csv --bests bests.csv
expect_text out 'personal best, the first over this distance'
expect_text bests.csv 'Keisha,0.00,10.00,1.8500'

head -c 15 gates.dump > cut.dump
expect_exit 1 "$PROGRAM" events cut.dump
expect_text err 'the dump has 15 bytes, but its header says 23'

expect_exit 2 "$PROGRAM" events missing
expect_text err 'no such file or folder'

expect_exit 0 "$PROGRAM" --help
expect_text out usage
