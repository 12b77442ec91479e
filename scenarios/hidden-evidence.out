 tick
   41  r2 leaves for view 1: progress has stopped
   42  r0 leaves for view 1: progress has stopped
   42  r3 leaves for view 1: progress has stopped
   43  r1 announces view 1, on evidence from r0, r1, r2
         position 0: ann#1 open Backups are failing
           prepared in view 0, as shown by r0, r2
   44  r0 checks the plan and enters view 1
   44  r2 checks the plan and enters view 1
   44  r3 checks the plan and enters view 1
   56  ann accepts "opened ticket 1" from r0 and r1, for ann#1 open Backups are failing

Replicas
  r0  in view 1, executed 1 position
  r1  liar
  r2  in view 1, executed 1 position
  r3  in view 1, executed 1 position

Log at r0
  0  ann#1 open Backups are failing

Tickets at r0
  1  Backups are failing (open, unassigned)

56 ticks, 281 messages (62 lost, 0 forged)
The honest replicas agree, and every accepted reply is true.
