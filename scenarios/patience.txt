# With --patience 35, the answer at tick 40 is in time, since the replicas execute at tick 32.
delay 8 8
ann: open A
