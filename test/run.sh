#!/bin/sh
# Checks that the built program, $PROGRAM, prints the example in README.md, and refuses a missing file.
set -eu
project=$(dirname "$0")/..

"$PROGRAM" "$project/example/run.csv" "$project/example/plan.txt" > out
sed -n '/^Run: /,/^Ran /p' "$project/README.md" | diff - out

code=0
"$PROGRAM" missing.csv 2> err || code=$?
test "$code" = 2
grep -q 'no such file or folder' err
