 tick
   30  ann accepts "opened ticket 1" from r0 and r3, for ann#1 open Login fails
   42  r2 leaves for view 1: a request is being passed over
   43  r1 leaves for view 1: a request is being passed over
   43  r3 leaves for view 1: a request is being passed over
   44  r1 announces view 1, on evidence from r1, r2, r3
         position 0: ann#1 open Login fails
           prepared in view 0, as shown by r1, r2, r3
   44  r1 checks the plan and enters view 1
   46  r3 checks the plan and enters view 1
   47  r2 checks the plan and enters view 1
   50  bo accepts "opened ticket 2" from r1 and r2, for bo#1 open Slow search

Replicas
  r0  liar
  r1  in view 1, executed 2 positions
  r2  in view 1, executed 2 positions
  r3  in view 1, executed 2 positions

Log at r1
  0  ann#1 open Login fails
  1  bo#1 open Slow search

Tickets at r1
  1  Login fails (open, unassigned)
  2  Slow search (open, unassigned)

50 ticks, 184 messages (0 lost, 0 forged)
The honest replicas agree, and every accepted reply is true.
