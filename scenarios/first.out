 tick
    7  r1 catches r0 telling two stories about position 0
         ann#1 open Login fails
         no-op
    7  r1 leaves for view 1: the primary told two stories
    7  r2 catches r0 telling two stories about position 0
         ann#1 open Login fails
         no-op
    7  r2 leaves for view 1: the primary told two stories
    9  r3 leaves for view 1: others have left
   10  r1 announces view 1, on evidence from r0, r1, r2
         position 0: ann#1 open Login fails
           prepared in view 0, as shown by r0, r1, r2
   10  r1 checks the plan and enters view 1
   11  ann accepts "opened ticket 1" from r2 and r1, for ann#1 open Login fails
   11  r3 checks the plan and enters view 1
   12  r2 checks the plan and enters view 1

Replicas
  r0  liar
  r1  in view 1, executed 1 position
  r2  in view 1, executed 1 position
  r3  in view 1, executed 1 position

Log at r1
  0  ann#1 open Login fails

Tickets at r1
  1  Login fails (open, unassigned)

13 ticks, 121 messages (0 lost, 0 forged)
The honest replicas agree, and every accepted reply is true.
