#!/bin/sh
# Plays 20,000 requests from 100 clients on a lossy network, with a primary that lies halfway.
set -eu

awk 'BEGIN {
  print "loss 10"
  for (i = 0; i < 20000; i++) {
    if (i == 10000) print "settle\nlie r0 equivocate to r3"
    print "client" (i % 100) ": open Ticket " i
  }
}' > script
"$PROGRAM" script > out
grep -q 'announces view' out
test "$(grep -o 'accepts "opened ticket [0-9]*"' out | sort -u | wc -l)" -eq 20000
test "$(grep -c '(open, unassigned)' out)" -eq 20000
