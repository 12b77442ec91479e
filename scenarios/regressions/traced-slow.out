 tick
    0    ann -> r2 request ann#1 open x (lost)
   10    r1 -> r0 status with 0 executed (lost)
   10    r1 -> r2 status with 0 executed (lost)
   10    r1 -> r3 status with 0 executed (lost)
   10    r2 -> r0 status with 0 executed (lost)
   10    r2 -> r1 status with 0 executed (lost)
   10    r2 -> r3 status with 0 executed (lost)
   10    r3 -> r0 status with 0 executed (lost)
   10    r3 -> r1 status with 0 executed (lost)
   10    r3 -> r2 status with 0 executed (lost)
   10  the simulator gives up waiting for progress
   10    ann -> r0 request ann#1 open x (on its way)
   10    ann -> r1 request ann#1 open x (on its way)
   10    ann -> r3 request ann#1 open x (on its way)
   10    r0 -> r1 status with 0 executed (on its way)
   10    r0 -> r2 status with 0 executed (on its way)
   10    r0 -> r3 status with 0 executed (on its way)

Replicas
  r0  in view 0, executed 0 positions
  r1  in view 0, executed 0 positions
  r2  in view 0, executed 0 positions
  r3  in view 0, executed 0 positions

10 ticks, 16 messages (10 lost, 0 forged)
UNANSWERED: ann#1 open x
The honest replicas agree, and every accepted reply is true.
