 tick
   41  r2 leaves for view 1: progress has stopped
   42  r1 leaves for view 1: progress has stopped
   42  r3 leaves for view 1: progress has stopped
   44  r1 announces view 1, on evidence from r0, r1, r2
         position 0: no-op
           nothing was prepared here
         position 1: ann#1 open Login fails
           prepared in view 0, as shown by r1, r2
   44  r1 checks the plan and enters view 1
   46  r3 checks the plan and enters view 1
   47  r2 checks the plan and enters view 1
   53  ann accepts "opened ticket 1" from r0 and r3, for ann#1 open Login fails
   61  ann accepts "closed ticket 1" from r1 and r3, for ann#2 close 1
   72  ann accepts "ticket 1 is already closed" from r1 and r0, for ann#3 assign 1 bo
   81  ann accepts "there's no ticket 2" from r3 and r1, for ann#4 close 2

Replicas
  r0  liar
  r1  in view 1, executed 5 positions
  r2  in view 1, executed 5 positions
  r3  in view 1, executed 5 positions

Log at r1
  0  no-op
  1  ann#1 open Login fails
  2  ann#2 close 1
  3  ann#3 assign 1 bo
  4  ann#4 close 2

Tickets at r1
  1  Login fails (closed, unassigned)

81 ticks, 572 messages (0 lost, 0 forged)
The honest replicas agree, and every accepted reply is true.
