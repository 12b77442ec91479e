# r1 is silent when view 1 begins, so it announces the view only when it resends it.
lie r1 silent
drop commit
ann: open Backups are failing
wait 50
behave r1
heal
