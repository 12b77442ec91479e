#!/bin/bash
# A fault can keep the replicas resending for good. A tick of that mustn't cost more after a long log.
set -eu
source "$(dirname "$0")/cost.bash"

# Plays REQUESTS, and then FAULT for TICKS.
stall() {
  local requests=$1 fault=$2 ticks=$3
  seq "$requests" | awk '{ print "client" ($1 % 50) ": open Ticket " $1 }'
  printf 'settle\n%s\nann: close 1\nwait %s\nheal\n' "$fault" "$ticks"
}

check() {
  log=$(stall 3000 "$1" 100 | cost)
  wait=$(stall 100 "$1" 50000 | cost)
  both=$(stall 3000 "$1" 50000 | cost)
  echo "$1: $log ms for the log, $wait ms for the wait, and $both ms for both"
  test "$both" -le $((3 * (log + wait) + 500))
}

for lie in silent deaf skip false-reply false-alarm forge 'equivocate to r3'; do
  check "lie r0 $lie"
done

for lie in hide-evidence thin-evidence bad-plan; do
  check "lie r1 $lie"$'\ndrop request to r0'
done

for dropped in 'all from r0' 'all to r0'; do
  check "drop $dropped"
done
