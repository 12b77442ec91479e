# r1's good plan is lost. Then it starts lying, and the others reject its second version.
drop commit
drop new-view
ann: open Backups are failing
wait 50
lie r1 bad-plan
heal
