 tick
    6  r3 forges a prepare, and the simulator refuses it
    7  r3 forges a commit, and the simulator refuses it
   11  ann accepts "opened ticket 1" from r3 and r2, for ann#1 open Login fails
   11  r3 forges a reply, and the simulator refuses it
   34  ann accepts "assigned ticket 1 to cy" from r2 and r1, for ann#2 assign 1 cy

Replicas
  r0  in view 0, executed 2 positions
  r1  in view 0, executed 2 positions
  r2  in view 0, executed 2 positions
  r3  liar

Log at r0
  0  ann#1 open Login fails
  1  ann#2 assign 1 cy

Tickets at r0
  1  Login fails (open, assigned to cy)

34 ticks, 177 messages (24 lost, 36 forged)
The honest replicas agree, and every accepted reply is true.
