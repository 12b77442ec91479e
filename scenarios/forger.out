 tick
    6  r3 forges a prepare, and the simulator refuses it
    6  r3 forges a commit, and the simulator refuses it
   10  r3 forges a reply, and the simulator refuses it
   12  ann accepts "opened ticket 1" from r2 and r0, for ann#1 open Login fails
   21  ann accepts "closed ticket 1" from r2 and r0, for ann#2 close 1
   31  ann accepts "ticket 1 is already closed" from r1 and r0, for ann#3 assign 1 bo

Replicas
  r0  in view 0, executed 3 positions
  r1  in view 0, executed 3 positions
  r2  in view 0, executed 3 positions
  r3  liar

Log at r0
  0  ann#1 open Login fails
  1  ann#2 close 1
  2  ann#3 assign 1 bo

Tickets at r0
  1  Login fails (closed, unassigned)

31 ticks, 255 messages (0 lost, 87 forged)
The honest replicas agree, and every accepted reply is true.
