#!/bin/sh
# Runs the built program, $PROGRAM, on real files.
set -eu

printf 'time,distance\n0,0\n5,15\n65,15\n70,40\n' > run.csv
"$PROGRAM" run.csv > out
grep -qx 'Run: 40 m in 1:10, with 1 pause' out

code=0
"$PROGRAM" missing.csv 2> err || code=$?
test "$code" = 2
grep -q 'no such file or folder' err
