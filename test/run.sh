#!/bin/sh
set -e
# Checks each exit code of the built program, $PROGRAM.

# Usage: check CODE TEXT ARGUMENT...
check() {
  expected=$1 text=$2
  shift 2
  code=0
  "$PROGRAM" "$@" > out 2>&1 || code=$?
  if [ "$code" != "$expected" ] || ! grep -qF -- "$text" out; then
    echo "$*: expected $expected and '$text', but got $code: $(cat out)"
    exit 1
  fi
}

check 0 usage --help
check 0 '--tries N' --help
check 0 'Table accepted' --limit 30
check 0 'Table accepted' --blocked --after 999999h
check 0 'A to yellow' --controller 120
check 4 'No hookup' --controller 60
check 1 'No table' --blocked
check 1 'No table' --limit 0.1  # the slowest sweeps
check 1 'Try 4 failed' --limit 0.1 --tries 5  # and so the longest run
check 1 'No table' --brake 1e308
check 2 'has to be from 0.1 to 30' --limit 31

if [ -w /dev/full ]; then
  code=0
  "$PROGRAM" > /dev/full 2> out || code=$?
  [ "$code" = 3 ]
fi
