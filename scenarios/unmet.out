 tick
   41  r2 leaves for view 1: progress has stopped
   42  r0 leaves for view 1: progress has stopped
   42  r3 leaves for view 1: progress has stopped
   43  r1 announces view 1, on evidence from r0, r1, r2
         position 0: ann#1 open A
           prepared in view 0, as shown by r0, r1, r2
   43  r1 announces view 1 (version 2), on evidence from r0, r1, r2
         position 0: no-op  <- against the evidence
           ann#1 open A was prepared in view 0, as shown by r0, r1, r2
   44  r0 checks the plan and enters view 1
   44  r2 checks the plan and enters view 1
   44  r3 rejects view 1 (version 2): its plan doesn't follow from its evidence
   44  r3 leaves for view 2: the new primary can't be trusted
   55  ann accepts "opened ticket 1" from r2 and r3, for ann#1 open A

Replicas
  r0  in view 1, executed 1 position
  r1  liar
  r2  in view 1, executed 1 position
  r3  waiting for view 2, executed 1 position

Log at r0
  0  ann#1 open A

Tickets at r0
  1  A (open, unassigned)

55 ticks, 264 messages (53 lost, 0 forged)
UNMET: line 7, tick 45: ann#1 opened ticket 1 (found: no answer)
UNMET: line 9, tick 45: r2 rejected view 1 (found: not yet)
UNMET: line 12, tick 55: r3 in view 2 (found: waiting for view 2)
UNMET: line 14, tick 55: r0 executed 0 (found: executed 1)
UNMET: line 15, tick 55: r0 caught r1 (found: not yet)
UNMET: line 16, tick 55: ann#1 opened ticket 2 (found: opened ticket 1)
The honest replicas agree, and every accepted reply is true.
