# The run gives up before any message arrives. Use --trace --patience 10.
delay 50 50
drop request to r2
drop status from r1 r2 r3
ann: open x
