#!/bin/sh
set -e
# Checks the output and the exit codes of the built program, $PROGRAM.

"$PROGRAM" --help > out
grep -q usage out
