#!/bin/bash
# Restarting a replica that lags behind a long log mustn't cost more than restarting another.
set -eu
source "$(dirname "$0")/cost.bash"

# r1 misses every commit, and then takes over as primary.
takeover() {
  awk -v restarted="$1" 'BEGIN {
    print "drop commit to r1"
    for (i = 0; i < 20000; i++) print "c" (i % 50) ": open T " i
    print "settle\nlie r0 silent\na: open x\nwait 60"
    for (i = 0; i < 10000; i++) print "wait 1\nrestart " restarted
    print "heal"
  }'
}

backup=$(takeover r2 | cost)
primary=$(takeover r1 | cost)
echo "$backup ms to restart a backup, and $primary ms for the primary that lags"
test "$primary" -le $((2 * backup + 500))

# Plays REQUESTS that LAGGARD misses, then FAULT, and then restarts all four replicas ROUNDS times.
burst() {
  awk -v requests="$1" -v laggard="$2" -v fault="$3" -v rounds="$4" 'BEGIN {
    print "drop commit to " laggard
    for (i = 0; i < requests; i++) print "c" (i % 50) ": open T " i
    print "settle\n" fault "\na: open x\nwait 60"
    for (i = 0; i < 4 * rounds; i++) print "restart r" (i % 4)
    print "heal"
  }'
}

# Whichever replica lags, and whether it's a primary, a backup or between views, the restarts cost
# the same after a long log as after none.
restarts=$(burst 0 r0 '' 10000 | cost --patience 100)
for laggard in r0 r1 r2; do
  for fault in '' 'lie r0 silent' 'lie r0 silent\ndrop new-view'; do
    log=$(burst 5000 "$laggard" "$fault" 0 | cost --patience 100)
    both=$(burst 5000 "$laggard" "$fault" 10000 | cost --patience 100)
    echo "$laggard lags, '$fault': $log ms for the log, $restarts ms for the restarts, $both ms for both"
    test "$both" -le $((2 * (log + restarts) + 500))
  done
done
