# The answer at tick 40 is in time, since the replicas execute at tick 32.
# Options: --patience 35
delay 8 8
ann: open A
