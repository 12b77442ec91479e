 tick
   11  ann accepts "opened ticket 1" from r1 and r0, for ann#1 open Login fails
   11  r2 restarts
   19  ann accepts "closed ticket 1" from r0 and r1, for ann#2 close 1

Replicas
  r0  in view 0, executed 2 positions
  r1  in view 0, executed 2 positions
  r2  in view 0, executed 2 positions
  r3  in view 0, executed 2 positions

Log at r0
  0  ann#1 open Login fails
  1  ann#2 close 1

Tickets at r0
  1  Login fails (closed, unassigned)

19 ticks, 76 messages (0 lost, 0 forged)
The honest replicas agree, and every accepted reply is true.
