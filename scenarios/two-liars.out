 tick
    8  r3 catches r0 telling two stories about position 0
         bo#1 open Slow search
         ann#1 open Login fails
    8  r3 leaves for view 1: the primary told two stories
   10  r2 catches r0 telling two stories about position 0
         ann#1 open Login fails
         bo#1 open Slow search
   10  r2 leaves for view 1: the primary told two stories
   11  bo accepts "opened ticket 2" from r0 and r2, for bo#1 open Slow search
   12  ann accepts "opened ticket 1" from r2 and r0, for ann#1 open Login fails
   13  r1 announces view 1, on evidence from r1, r2, r3
         position 0: ann#1 open Login fails
           prepared in view 0, as shown by r1, r2
           bo#1 open Slow search was prepared in view 0, as shown by r3
         position 1: bo#1 open Slow search
           prepared in view 0, as shown by r1, r2
           ann#1 open Login fails was prepared in view 0, as shown by r3
   14  r3 checks the plan and enters view 1
   16  r2 checks the plan and enters view 1

Replicas
  r0  liar
  r1  liar
  r2  in view 1, executed 2 positions
  r3  in view 1, executed 2 positions

Log at r2
  0  ann#1 open Login fails
  1  bo#1 open Slow search

Tickets at r2
  1  Login fails (open, unassigned)
  2  Slow search (open, unassigned)

16 ticks, 178 messages (22 lost, 0 forged)
There's more than one liar, so nothing is promised.
DIVERGED at position 0:
  r2 executed ann#1 open Login fails
  r3 executed bo#1 open Slow search
FOOLED: "opened ticket 2" was accepted for bo#1 open Slow search
FOOLED: "opened ticket 1" was accepted for ann#1 open Login fails
