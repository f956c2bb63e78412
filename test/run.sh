#!/bin/sh
# Runs the built program, $PROGRAM, in an empty folder.
set -eu

"$PROGRAM" Chip Berg --corridors 24 > out
grep -q 'Service Stairs' out
test "$(head -c 4 derby.wav)" = RIFF
"$PROGRAM" --help | grep -q usage
