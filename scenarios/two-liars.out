 tick
    9  r3 catches r0 telling two stories about position 0
         no-op
         bo#1 open Slow search
    9  r3 leaves for view 1: the primary told two stories
   11  r2 catches r0 telling two stories about position 0
         ann#1 open Login fails
         no-op
   11  r2 leaves for view 1: the primary told two stories
   11  r1 announces view 1, on evidence from r0, r1, r3
         position 0: ann#1 open Login fails
           prepared in view 0, as shown by r0, r1
         position 1: bo#1 open Slow search
           prepared in view 0, as shown by r0, r1
           ann#1 open Login fails was prepared in view 0, as shown by r3
   12  ann accepts "opened ticket 1" from r0 and r1, for ann#1 open Login fails
   12  r3 checks the plan and enters view 1
   13  bo accepts "opened ticket 2" from r0 and r1, for bo#1 open Slow search
   13  r2 checks the plan and enters view 1

Replicas
  r0  liar
  r1  liar
  r2  in view 1, executed 2 positions
  r3  in view 1, executed 2 positions

Log at r2
  0  ann#1 open Login fails
  1  bo#1 open Slow search

Tickets at r2
  1  Login fails (open, unassigned)
  2  Slow search (open, unassigned)

14 ticks, 198 messages (19 lost, 0 forged)
There's more than one liar, so nothing is promised.
DIVERGED at position 1:
  r2 executed bo#1 open Slow search
  r3 executed ann#1 open Login fails
