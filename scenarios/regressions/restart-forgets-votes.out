 tick
    9  r3 restarts
   12  ann accepts "opened ticket 1" from r1 and r0, for ann#1 open Login fails

Replicas
  r0  in view 0, executed 1 position
  r1  in view 0, executed 1 position
  r2  in view 0, executed 1 position
  r3  in view 0, executed 1 position

Log at r0
  0  ann#1 open Login fails

Tickets at r0
  1  Login fails (open, unassigned)

15 ticks, 59 messages (1 lost, 0 forged)
The honest replicas agree, and every accepted reply is true.
