 tick
    1    ann -> r2 request ann#1 open x
    2    ann -> r0 request ann#1 open x
    2    ann -> r1 request ann#1 open x
    2    ann -> r3 request ann#1 open x
    4    r0 -> r1 pre-prepare by r0, view 0, position 0: ann#1 open x
    5    r0 -> r2 pre-prepare by r0, view 0, position 0: ann#1 open x
    5    r0 -> r3 pre-prepare by r0, view 0, position 0: ann#1 open x
    5    r1 -> r3 prepare by r1, view 0, position 0: ann#1 open x
    6    r1 -> r2 prepare by r1, view 0, position 0: ann#1 open x
    6    r2 -> r3 prepare by r2, view 0, position 0: ann#1 open x
    6    r3 -> r1 commit by r3, view 0, position 0: ann#1 open x
    7    r1 -> r0 prepare by r1, view 0, position 0: ann#1 open x
    7    r2 -> r0 prepare by r2, view 0, position 0: ann#1 open x
    7    r2 -> r1 prepare by r2, view 0, position 0: ann#1 open x
    7    r3 -> r0 commit by r3, view 0, position 0: ann#1 open x
    7    r2 -> r1 commit by r2, view 0, position 0: ann#1 open x
    8    r3 -> r0 prepare by r3, view 0, position 0: ann#1 open x
    8    r3 -> r1 prepare by r3, view 0, position 0: ann#1 open x
    8    r3 -> r2 prepare by r3, view 0, position 0: ann#1 open x
    8    r3 -> r2 commit by r3, view 0, position 0: ann#1 open x
    8    r2 -> r0 commit by r2, view 0, position 0: ann#1 open x
    8    r2 -> r3 commit by r2, view 0, position 0: ann#1 open x
    8    r1 -> r3 commit by r1, view 0, position 0: ann#1 open x
    8    r1 -> ann reply by r1: opened ticket 1
    9    r0 -> r1 commit by r0, view 0, position 0: ann#1 open x
    9    r0 -> r2 commit by r0, view 0, position 0: ann#1 open x
    9    r0 -> r3 commit by r0, view 0, position 0: ann#1 open x
    9    r1 -> r0 commit by r1, view 0, position 0: ann#1 open x
   10    r1 -> r2 commit by r1, view 0, position 0: ann#1 open x
   11    r0 -> ann reply by r0: opened ticket 1
   11  ann accepts "opened ticket 1" from r1 and r0, for ann#1 open x
   11    r3 -> ann reply by r3: opened ticket 1
   11    r1 -> r2 status with 1 executed
   11    r2 -> ann reply by r2: opened ticket 1 (on its way)
   11    r0 -> r1 status with 1 executed (on its way)
   11    r0 -> r2 status with 1 executed (on its way)
   11    r0 -> r3 status with 1 executed (on its way)
   11    r1 -> r0 status with 1 executed (on its way)
   11    r1 -> r3 status with 1 executed (on its way)
   11    r2 -> r0 status with 1 executed (on its way)
   11    r2 -> r1 status with 1 executed (on its way)
   11    r2 -> r3 status with 1 executed (on its way)
   11    r3 -> r0 status with 1 executed (on its way)
   11    r3 -> r1 status with 1 executed (on its way)
   11    r3 -> r2 status with 1 executed (on its way)

Replicas
  r0  in view 0, executed 1 position
  r1  in view 0, executed 1 position
  r2  in view 0, executed 1 position
  r3  in view 0, executed 1 position

Log at r0
  0  ann#1 open x

Tickets at r0
  1  x (open, unassigned)

11 ticks, 44 messages (0 lost, 0 forged)
The honest replicas agree, and every accepted reply is true.
