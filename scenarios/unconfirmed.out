 tick
   11  ann accepts "opened ticket 1" from r1 and r0, for ann#1 open A
   41  r2 leaves for view 1: progress has stopped
   41  the simulator gives up waiting for progress

Replicas
  r0  liar
  r1  liar
  r2  waiting for view 1, executed 0 positions
  r3  in view 0, executed 0 positions

41 ticks, 158 messages (69 lost, 0 forged)
There's more than one liar, so nothing is promised.
UNCONFIRMED: "opened ticket 1" was accepted for ann#1 open A
