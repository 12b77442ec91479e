#!/bin/bash
# Restarting a replica that lags behind a long log mustn't cost more than restarting another.
set -eu

# Prints the milliseconds of CPU time that it takes to play the script on standard input.
cost() {
  local TIMEFORMAT=%3U
  { time "$PROGRAM" "$@" > out; } 2> seconds || return 1
  echo $((10#$(tr -dc 0-9 < seconds)))
}

# r1 misses every commit, and then takes over as primary.
takeover() {
  awk -v restarted="$1" 'BEGIN {
    print "drop commit to r1"
    for (i = 0; i < 20000; i++) print "c" (i % 50) ": open T " i
    print "settle\nlie r0 silent\na: open x\nwait 60"
    for (i = 0; i < 10000; i++) print "wait 1\nrestart " restarted
    print "heal"
  }'
}

backup=$(takeover r2 | cost)
primary=$(takeover r1 | cost)
echo "$backup ms to restart a backup, and $primary ms for the primary that lags"
test "$primary" -le $((2 * backup + 500))
