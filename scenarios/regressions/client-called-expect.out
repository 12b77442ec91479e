 tick
 1200  the simulator gives up waiting for progress

Replicas
  r0  in view 0, executed 0 positions
  r1  in view 0, executed 0 positions
  r2  in view 0, executed 0 positions
  r3  in view 0, executed 0 positions

1,200 ticks, 1,684 messages (244 lost, 0 forged)
UNANSWERED: expect#1 open A
UNMET: line 7, tick 1200: expect#1 opened ticket 1 (found: no answer)
The honest replicas agree, and every accepted reply is true.
