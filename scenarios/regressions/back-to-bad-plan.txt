# r1 sends a bad plan, a good one, and the bad one again, which is still version 1.
lie r1 bad-plan
drop commit
drop new-view
ann: open Backups are failing
wait 50
behave r1
wait 10
lie r1 bad-plan
heal
