#!/bin/sh
# Judges 40,000 expectations after 20,000 requests, and then plays the most seeds that are allowed.
set -eu

awk 'BEGIN {
  for (i = 0; i < 20000; i++) print "client" (i % 100) ": close " i
  print "settle"
  for (i = 0; i < 20000; i++) {
    print "expect client" (i % 100) "#" (int(i / 100) + 1) " there\047s no ticket " i
    print "expect r1 caught r0"
  }
}' > script
code=0
"$PROGRAM" script > out || code=$?
test "$code" = 5
test "$(grep -c '^UNMET' out)" -eq 20000
test "$(grep -c '^UNMET.*: r1 caught r0 (found: not yet)$' out)" -eq 20000

code=0
echo 'expect r0 executed 1' | "$PROGRAM" --seed 18446744073708551616 --runs 1000000 > out || code=$?
test "$code" = 5
diff - out <<END
Seeds 18446744073708551616 to 18446744073709551615
Ticks: least 0, median 0, most 0 (seed 18446744073708551616)
UNMET line 1: 1000000 of 1000000, first with seed 18446744073708551616
Passed: 0 of 1000000
END
