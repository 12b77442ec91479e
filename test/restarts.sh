#!/bin/bash
# A restart mustn't cost more after a long log.
set -eu
source "$(dirname "$0")/cost.bash"

# Prints the cost of playing REQUESTS, and then ROUNDS more, with all four replicas restarting
# halfway through each of those.
cost_of_rounds() {
  local requests=$1 rounds=$2
  awk -v requests="$requests" -v rounds="$rounds" 'BEGIN {
    for (i = 0; i < requests; i++) print "client" (i % 50) ": open Ticket " i
    for (i = 0; i < rounds; i++) {
      print "settle\nann: open Late " i "\nwait 5"
      for (id = 0; id < 4; id++) print "restart r" id
    }
  }' | cost || return 1
  test "$(grep -c ' restarts$' out)" -eq $((4 * rounds)) || return 1
  test "$(tr -d , < out | grep -c "view 0 executed $((requests + rounds)) pos")" -eq 4 || return 1
}

log=$(cost_of_rounds 20000 0)
restarts=$(cost_of_rounds 0 2000)
both=$(cost_of_rounds 20000 2000)
echo "$log ms for the log, $restarts ms for the restarts, and $both ms for both"
test "$both" -le $((3 * (log + restarts) + 500))
