# The run gives up before any message arrives.
# Options: --trace --patience 10
# Exit code: 1
delay 50 50
drop request to r2
drop status from r1 r2 r3
ann: open x
