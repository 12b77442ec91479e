 tick
   40  ann accepts "opened ticket 1" from r0 and r1, for ann#1 open A

Replicas
  r0  in view 0, executed 1 position
  r1  in view 0, executed 1 position
  r2  in view 0, executed 1 position
  r3  in view 0, executed 1 position

Log at r0
  0  ann#1 open A

Tickets at r0
  1  A (open, unassigned)

40 ticks, 190 messages (0 lost, 0 forged)
The honest replicas agree, and every accepted reply is true.
