 tick
   11  ann accepts "opened ticket 1" from r1 and r0, for ann#1 open Login fails
   54  r1 leaves for view 1: a request is being passed over
   55  r2 leaves for view 1: a request is being passed over
   55  r3 leaves for view 1: a request is being passed over
   56  r1 announces view 1, on evidence from r0, r1, r2
         position 0: ann#1 open Login fails
           prepared in view 0, as shown by r0, r1, r2
         position 1: ann#1 open Login fails
           prepared in view 0, as shown by r1, r2
   56  r1 checks the plan and enters view 1
   57  r3 checks the plan and enters view 1
   58  r2 checks the plan and enters view 1
   64  ann accepts "assigned ticket 1 to cy" from r0 and r2, for ann#2 assign 1 cy
  164  the simulator gives up waiting for progress

Replicas
  r0  liar
  r1  in view 1, executed 3 positions
  r2  in view 1, executed 3 positions
  r3  in view 1, executed 3 positions

Log at r1
  0  ann#1 open Login fails
  1  ann#1 open Login fails
  2  ann#2 assign 1 cy

Tickets at r1
  1  Login fails (open, assigned to cy)

164 ticks, 440 messages (36 lost, 0 forged)
UNANSWERED: bo#1 close 1
The honest replicas agree, and every accepted reply is true.
