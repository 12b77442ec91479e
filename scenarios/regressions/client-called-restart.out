 tick
   41  r2 leaves for view 1: progress has stopped
   42  r1 leaves for view 1: progress has stopped
   42  r3 leaves for view 1: progress has stopped
   45  r1 announces view 1, on evidence from r1, r2, r3
         nothing was prepared, so the plan is empty
   45  r1 checks the plan and enters view 1
   46  r2 checks the plan and enters view 1
   46  r3 checks the plan and enters view 1
   54  restart accepts "opened ticket 1" from r1 and r3, for restart#1 open Login fails

Replicas
  r0  liar
  r1  in view 1, executed 1 position
  r2  in view 1, executed 1 position
  r3  in view 1, executed 1 position

Log at r1
  0  restart#1 open Login fails

Tickets at r1
  1  Login fails (open, unassigned)

54 ticks, 112 messages (0 lost, 0 forged)
The honest replicas agree, and every accepted reply is true.
