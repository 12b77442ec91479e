# Nobody lies and nothing is lost, but only view 5 waits long enough for this network.
delay 160 160
ann: open A
