#!/bin/sh
# Plays the built program, $PROGRAM, in an empty folder.
set -eu

printf '1\n2\n1\n2\n1\n2\n1\n2\n1\n' | "$PROGRAM" --seed 14 > day
[ "$(grep -c '^You are ' day)" = 9 ]
[ "$(grep -c '^  \* At ' day)" = 9 ]
