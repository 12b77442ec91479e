 tick
  200  r0 leaves for view 1: progress has stopped
  200  r1 leaves for view 1: progress has stopped
  200  r2 leaves for view 1: progress has stopped
  200  r3 leaves for view 1: progress has stopped
  360  r1 announces view 1, on evidence from r0, r1, r2
         nothing was prepared, so the plan is empty
  360  r1 checks the plan and enters view 1
  440  r0 leaves for view 2: progress has stopped
  440  r1 leaves for view 2: progress has stopped
  440  r2 leaves for view 2: progress has stopped
  440  r3 leaves for view 2: progress has stopped
  600  r2 announces view 2, on evidence from r0, r1, r2
         nothing was prepared, so the plan is empty
  600  r2 checks the plan and enters view 2
  720  r0 leaves for view 3: progress has stopped
  720  r1 leaves for view 3: progress has stopped
  720  r2 leaves for view 3: progress has stopped
  720  r3 leaves for view 3: progress has stopped
  880  r3 announces view 3, on evidence from r0, r1, r3
         nothing was prepared, so the plan is empty
  880  r3 checks the plan and enters view 3
 1040  r0 leaves for view 4: progress has stopped
 1040  r1 leaves for view 4: progress has stopped
 1040  r2 leaves for view 4: progress has stopped
 1040  r3 leaves for view 4: progress has stopped
 1200  r0 announces view 4, on evidence from r0, r1, r2
         nothing was prepared, so the plan is empty
 1200  r0 checks the plan and enters view 4
 1360  r1 checks the plan and enters view 4
 1360  r2 checks the plan and enters view 4
 1360  r3 checks the plan and enters view 4
 1400  r0 leaves for view 5: progress has stopped
 1560  r1 leaves for view 5: progress has stopped
 1560  r2 leaves for view 5: progress has stopped
 1560  r3 leaves for view 5: progress has stopped
 1720  r1 announces view 5, on evidence from r0, r1, r2
         position 0: ann#1 open A
           prepared in view 4, as shown by r1, r2
 1720  r1 checks the plan and enters view 5
 1840  ann accepts "opened ticket 1" from r1 and r0, for ann#1 open A
 1880  r0 checks the plan and enters view 5
 1880  r2 checks the plan and enters view 5
 1880  r3 checks the plan and enters view 5

Replicas
  r0  in view 5, executed 1 position
  r1  in view 5, executed 1 position
  r2  in view 5, executed 1 position
  r3  in view 5, executed 1 position

Log at r0
  0  ann#1 open A

Tickets at r0
  1  A (open, unassigned)

1,880 ticks, 5,882 messages (0 lost, 0 forged)
The honest replicas agree, and every accepted reply is true.
