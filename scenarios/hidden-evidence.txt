# The new primary, r1, hides what it prepared. The others' evidence still carries ann's request over.
lie r1 hide-evidence
drop commit
ann: open Backups are failing
wait 45
heal
