 tick
   41  r2 leaves for view 1: progress has stopped
   42  r0 leaves for view 1: progress has stopped
   42  r3 leaves for view 1: progress has stopped
   43  r1 announces view 1, on evidence from r0, r1, r2
         position 0: ann#1 open Backups are failing
           prepared in view 0, as shown by r0, r1, r2
   51  r1 announces view 1 (version 2), on evidence from r0, r1, r2
         position 0: no-op  <- against the evidence
           ann#1 open Backups are failing was prepared in view 0, as shown by r0, r1, r2
   52  r0 rejects view 1 (version 2): its plan doesn't follow from its evidence
   52  r0 leaves for view 2: the new primary can't be trusted
   53  r2 rejects view 1 (version 2): its plan doesn't follow from its evidence
   53  r2 leaves for view 2: the new primary can't be trusted
   53  r3 rejects view 1 (version 2): its plan doesn't follow from its evidence
   53  r3 leaves for view 2: the new primary can't be trusted
   55  r2 announces view 2, on evidence from r0, r2, r3
         position 0: ann#1 open Backups are failing
           prepared in view 0, as shown by r0, r2, r3
   55  r2 checks the plan and enters view 2
   56  r3 checks the plan and enters view 2
   57  r0 checks the plan and enters view 2
   62  ann accepts "opened ticket 1" from r2 and r1, for ann#1 open Backups are failing

Replicas
  r0  in view 2, executed 1 position
  r1  liar
  r2  in view 2, executed 1 position
  r3  in view 2, executed 1 position

Log at r0
  0  ann#1 open Backups are failing

Tickets at r0
  1  Backups are failing (open, unassigned)

62 ticks, 322 messages (53 lost, 0 forged)
The honest replicas agree, and every accepted reply is true.
