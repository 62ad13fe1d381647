#!/bin/sh
# Tests the output and exit codes of the built program, $PROGRAM. It runs in an empty folder.
set -eu

examples=$(dirname "$0")/../examples
"$PROGRAM" "$examples/mill-lane.json" > out
diff "$examples/mill-lane.txt" out

code=0
"$PROGRAM" missing 2> err || code=$?
test "$code" = 2
grep -qF 'no such file or folder' err

# A report that's cut short could hide a gap, so it mustn't pass for a whole one.
if [ -w /dev/full ]; then
  code=0
  "$PROGRAM" "$examples/mill-lane.json" > /dev/full 2> err || code=$?
  test "$code" = 3
  grep -qF 'the report is incomplete' err
fi
