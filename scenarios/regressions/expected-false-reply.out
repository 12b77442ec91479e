 tick
   11  ann accepts "opened ticket 101" from r1 and r0, for ann#1 open A

Replicas
  r0  liar
  r1  liar
  r2  in view 0, executed 1 position
  r3  in view 0, executed 1 position

Log at r2
  0  ann#1 open A

Tickets at r2
  1  A (open, unassigned)

11 ticks, 46 messages (2 lost, 0 forged)
There's more than one liar, so nothing is promised.
FOOLED: "opened ticket 101" was accepted for ann#1 open A
UNMET: line 9, tick 11: r2 in view 1 (found: in view 0)
