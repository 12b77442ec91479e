 tick
   11  ann accepts "opened ticket 101" from r1 and r0, for ann#1 open A
   20  ann accepts "opened ticket 102" from r1 and r0, for ann#2 open B
   20  bo accepts "opened ticket 103" from r0 and r1, for bo#1 open C
   35  the simulator gives up waiting for progress

Replicas
  r0  liar
  r1  liar
  r2  in view 0, executed 1 position
  r3  in view 0, executed 1 position

Log at r2
  0  ann#1 open A

Tickets at r2
  1  A (open, unassigned)

35 ticks, 246 messages (94 lost, 0 forged)
There's more than one liar, so nothing is promised.
FOOLED: "opened ticket 101" was accepted for ann#1 open A
UNCONFIRMED: "opened ticket 102" was accepted for ann#2 open B
UNCONFIRMED: "opened ticket 103" was accepted for bo#1 open C
UNANSWERED: cy#1 close 1
