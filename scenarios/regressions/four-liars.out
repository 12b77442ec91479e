 tick
   11  ann accepts "opened ticket 1" from r1 and r0, for ann#1 open A

Replicas
  r0  liar
  r1  liar
  r2  liar
  r3  liar

11 ticks, 44 messages (0 lost, 0 forged)
There's more than one liar, so nothing is promised.
UNCONFIRMED: "opened ticket 1" was accepted for ann#1 open A
