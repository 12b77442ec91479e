#!/bin/sh
# Tests the output and exit codes of the built program, $PROGRAM. It runs in an empty folder.
set -eu

printf 'lie r0 equivocate to r3\nann: open Login fails\nbo: open Slow search\n' > script
"$PROGRAM" script > out
grep -q 'catches r0 telling two stories' out
grep -q 'r1 announces view 1' out
test "$(grep -c ' accepts ' out)" = 2
"$PROGRAM" < script | diff - out

code=0
printf 'ann: open \377\n' | "$PROGRAM" > out 2> err || code=$?
test "$code" = 2
grep -q "isn't UTF-8" err

if [ -w /dev/full ]; then
  code=0
  "$PROGRAM" script > /dev/full 2> err || code=$?
  test "$code" = 3
  grep -q 'the report is incomplete' err

  code=0
  "$PROGRAM" script --runs 2 > /dev/full 2> err || code=$?
  test "$code" = 3
fi
