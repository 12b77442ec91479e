# r1's bad plan is lost. Then it stops lying, and the others enter its second version of the view.
lie r1 bad-plan
drop commit
drop new-view
ann: open Backups are failing
wait 50
behave r1
heal
