 tick
    7  r1 catches r0 telling two stories about position 0
         ann#1 open Login fails
         no-op
    7  r1 leaves for view 1: the primary told two stories
    7  r3 catches r0 telling two stories about position 0
         no-op
         bo#1 open Slow search
    7  r3 leaves for view 1: the primary told two stories
    8  r2 catches r0 telling two stories about position 0
         ann#1 open Login fails
         no-op
    8  r2 leaves for view 1: the primary told two stories
    9  r1 announces view 1, on evidence from r0, r1, r2
         position 0: ann#1 open Login fails
           prepared in view 0, as shown by r0, r1, r2
         position 1: bo#1 open Slow search
           prepared in view 0, as shown by r0, r1, r2
    9  r1 checks the plan and enters view 1
   10  ann accepts "opened ticket 1" from r1 and r0, for ann#1 open Login fails
   10  r3 checks the plan and enters view 1
   11  r2 checks the plan and enters view 1
   11  bo accepts "opened ticket 2" from r0 and r2, for bo#1 open Slow search
   18  ann accepts "assigned ticket 1 to cy" from r0 and r2, for ann#2 assign 1 cy

Replicas
  r0  liar
  r1  in view 1, executed 3 positions
  r2  in view 1, executed 3 positions
  r3  in view 1, executed 3 positions

Log at r1
  0  ann#1 open Login fails
  1  bo#1 open Slow search
  2  ann#2 assign 1 cy

Tickets at r1
  1  Login fails (open, assigned to cy)
  2  Slow search (open, unassigned)

18 ticks, 240 messages (0 lost, 0 forged)
The honest replicas agree, and every accepted reply is true.
