#!/bin/sh
# Draws enough motors to meet a fault that only one in thousands has. It takes some minutes.
# Usage: stet build && PROGRAM=tmp/main slow/many_motors.sh
exec "$(dirname "$0")/../test/drawn_motors.py" \
  --healthy 30000 --damaged 30000 --corroded 15000 --controller 25000 --tries 10000
