# The network drops every commit, so ann's request is prepared but not executed when view 0 ends.
# The new primary, r1, leaves it out of its plan. The others reject that, and r2 takes over.
lie r1 bad-plan
drop commit
ann: open Backups are failing
wait 45
heal
