#!/bin/sh
# Checks that the built program, $PROGRAM, prints the examples in README.md, refuses a missing file,
# and reports output that it can't write.
set -eu
project=$(dirname "$0")/..

"$PROGRAM" "$project/example/run.csv" "$project/example/plan.txt" > out
"$PROGRAM" "$project/example/stride.tcx" >> out
sed -n '/^Run: /,/^```/p' "$project/README.md" | grep -v '^```' | diff - out

code=0
"$PROGRAM" missing.csv 2> err || code=$?
test "$code" = 2
grep -q 'no such file or folder' err

# Not every system has this device, which refuses all writes.
if [ -c /dev/full ]; then
  code=0
  "$PROGRAM" "$project/example/run.csv" > /dev/full 2> err || code=$?
  test "$code" = 3
  grep -q 'the output is incomplete' err
fi
