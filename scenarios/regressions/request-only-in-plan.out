 tick
   41  r0 leaves for view 1: progress has stopped
   41  r2 leaves for view 1: progress has stopped
   41  r3 leaves for view 1: progress has stopped
   42  r1 leaves for view 1: others have left
   42  r1 announces view 1, on evidence from r0, r2, r3
         position 0: ann#1 open Login fails
           prepared in view 0, as shown by r0, r2, r3
   42  r1 checks the plan and enters view 1
   43  r0 checks the plan and enters view 1
   43  r2 checks the plan and enters view 1
   43  r3 checks the plan and enters view 1
   73  ann accepts "opened ticket 1" from r0 and r1, for ann#1 open Login fails

Replicas
  r0  in view 1, executed 1 position
  r1  in view 1, executed 1 position
  r2  in view 1, executed 1 position
  r3  in view 1, executed 1 position

Log at r0
  0  ann#1 open Login fails

Tickets at r0
  1  Login fails (open, unassigned)

73 ticks, 374 messages (90 lost, 0 forged)
The honest replicas agree, and every accepted reply is true.
