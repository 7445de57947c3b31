#!/bin/sh
# Tests the output and exit codes of the built program, $PROGRAM. It runs in an empty folder.
set -eu

# Runs a command, saves what it prints in the files out and err, and checks its exit code.
expect_exit() {
  expected_code=$1
  shift
  code=0
  "$@" > out 2> err || code=$?
  if [ "$code" != "$expected_code" ]; then
    echo "$*: expected exit code $expected_code, but got $code: $(cat err)"
    exit 1
  fi
}

expect_text() {
  grep -qF -- "$2" "$1" || { echo "expected '$2' in $1, but got: $(cat "$1")"; exit 1; }
}

flashes() { "$PROGRAM" --sensors sensors --start-ns 0 --end-ns 1000 "$@"; }

printf 'sensor,x_m,y_m,z_m,cable_delay_ns\nA,0,0,0,100\nB,0,0,30,1000\n' > sensors
printf 'sensor,time_ns\nA,600\n' > a
printf 'sensor,time_ns\nB,1600\n' | expect_exit 0 flashes a -
expect_text out '1       500          100        2'

expect_exit 1 flashes missing
expect_text err 'no such file or folder'

expect_exit 0 "$PROGRAM" --help
expect_text out usage
