# In one broadcast, r1 gives r0 and r2 a good plan, and r3 a bad one.
lie r1 bad-plan to r3
drop commit
ann: open Backups are failing
wait 45
heal
