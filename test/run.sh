#!/bin/sh
# Tests the output and exit codes of the built program, $PROGRAM. It runs in an empty folder.
set -eu

# Runs a command, saves what it prints in the files out and err, and checks its exit code.
expect_exit() {
  expected_code=$1
  shift
  code=0
  "$@" > out 2> err || code=$?
  if [ "$code" != "$expected_code" ]; then
    echo "$*: expected exit code $expected_code, but got $code: $(cat err)"
    exit 1
  fi
}

expect_text() {
  grep -qF -- "$2" "$1" || { echo "expected '$2' in $1, but got: $(cat "$1")"; exit 1; }
}

printf 'roll,yards,X,Y,Z\nA,60,17.46,18.42,19.76\nB,50,17.78,18.76,20.13\n' > run.csv
expect_exit 0 "$PROGRAM" run.csv --tolerance 1 --min-lot 100
expect_text out 'Lot 1: 2 rolls, 110.00 yd'

expect_exit 2 "$PROGRAM" missing --tolerance 1 --min-lot 100
expect_text err 'no such file or folder'

expect_exit 3 sh -c '"$PROGRAM" run.csv --tolerance 1 --min-lot 100 > /dev/full'
expect_text err 'the report is incomplete'

expect_exit 0 "$PROGRAM" --help
expect_text out usage
expect_text out '--reserve ROLL'
