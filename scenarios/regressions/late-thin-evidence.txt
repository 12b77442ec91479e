# r1 resends its plan to everyone, but gives r3 other evidence, which makes that another version.
drop commit
drop new-view
ann: open Backups are failing
wait 50
lie r1 thin-evidence to r3
heal
