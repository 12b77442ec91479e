 tick
   41  r2 leaves for view 1: progress has stopped
   42  r0 leaves for view 1: progress has stopped
   42  r1 leaves for view 1: progress has stopped
   42  r3 leaves for view 1: progress has stopped
   43  r1 announces view 1, on evidence from r0, r1, r2
         position 0: ann#1 open Backups are failing
           prepared in view 0, as shown by r0, r1, r2
   43  r1 checks the plan and enters view 1
   73  r2 checks the plan and enters view 1
   74  r0 checks the plan and enters view 1
   74  r3 checks the plan and enters view 1
   79  ann accepts "opened ticket 1" from r3 and r0, for ann#1 open Backups are failing

Replicas
  r0  in view 1, executed 1 position
  r1  in view 1, executed 1 position
  r2  in view 1, executed 1 position
  r3  in view 1, executed 1 position

Log at r0
  0  ann#1 open Backups are failing

Tickets at r0
  1  Backups are failing (open, unassigned)

79 ticks, 294 messages (59 lost, 0 forged)
The honest replicas agree, and every accepted reply is true.
