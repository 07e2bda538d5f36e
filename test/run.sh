#!/bin/sh
# Tests the output and exit codes of the built program, $PROGRAM. It runs in an empty folder.
set -eu

# Runs a command, saves what it prints in the files out and err, and checks its exit code.
expect_exit() {
  expected_code=$1
  shift
  code=0
  "$@" > out 2> err || code=$?
  if [ "$code" != "$expected_code" ]; then
    echo "$*: expected exit code $expected_code, but got $code: $(cat err)"
    exit 1
  fi
}

expect_text() {
  grep -qF -- "$2" "$1" || { echo "expected '$2' in $1, but got: $(cat "$1")"; exit 1; }
}

samples=$(dirname "$0")/../samples

expect_exit 0 "$PROGRAM" "$samples/gastroscope.csv" GX-1042 GX-2310
diff "$samples/gastroscope.out" out

expect_exit 0 "$PROGRAM" --under TIP-30 "$samples/gastroscope.csv" GX-1042 GX-2310
diff "$samples/distal-tip.out" out

expect_exit 0 "$PROGRAM" --order "$samples/colonoscope.csv" CF1500 CF2100
diff "$samples/colonoscope.out" out

echo 'level,part' > short.csv
expect_exit 1 "$PROGRAM" short.csv 1 2
expect_text err "line 1: the header has no column named 'quantity'"

expect_exit 2 "$PROGRAM" missing 1 2
expect_text err 'no such file or folder'

if [ -w /dev/full ]; then
  expect_exit 3 sh -c '"$PROGRAM" "$1" GX-1042 GX-2310 > /dev/full' sh "$samples/gastroscope.csv"
  expect_text err 'the output is incomplete'
fi
