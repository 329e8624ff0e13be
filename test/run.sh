#!/bin/sh
# Checks that the built program, $PROGRAM, prints the examples in README.md, refuses a missing file,
# and reports output that it can't write.
set -eu
project=$(dirname "$0")/..

# Prints the fenced blocks of README.md that begin with this text.
shown() { sed -n "/^$1/,"'/^```/p' "$project/README.md" | grep -v '^```'; }

shown '# Tuesday' | diff - "$project/example/plan.txt"

sed -n 's|^    tmp/main ||p' "$project/README.md" | while read -r arguments; do
  (cd "$project" && "$PROGRAM" $arguments)
done > out
shown 'Run: ' | diff - out

code=0
"$PROGRAM" missing.csv 2> err || code=$?
test "$code" = 2
grep -q 'no such file or folder' err

# Not every system has this device, which refuses all writes.
if [ -c /dev/full ]; then
  code=0
  "$PROGRAM" "$project/example/run.csv" > /dev/full 2> err || code=$?
  test "$code" = 3
  grep -q 'the output is incomplete' err
fi
