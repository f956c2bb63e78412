#!/bin/sh
# Runs the built program, $PROGRAM, in an empty folder.
set -eu

"$PROGRAM" Chip Berg --corridors 24 > out
grep -q 'Service Stairs' out
"$PROGRAM" --help | grep -q usage
