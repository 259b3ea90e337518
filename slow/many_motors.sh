#!/bin/sh
# Draws enough motors to meet a fault that only one in thousands has. It takes some minutes.
# Usage: stet build && PROGRAM=tmp/main slow/many_motors.sh
exec "$(dirname "$0")/../test/drawn_motors.py" 30000 30000 15000 25000 10000
