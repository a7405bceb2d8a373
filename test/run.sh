#!/bin/sh
# Tries the built program, $PROGRAM, on a real disk. It runs in an empty folder.
set -eu

printf 'valve 18 A=14\nturbo 8 A=4 B=7\n' > parts
"$PROGRAM" describe parts
"$PROGRAM" tables | grep -q '^valve  *18$'
