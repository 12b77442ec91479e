# An honest primary resends its new view until the network heals. The report shows it once.
drop commit
drop new-view
ann: open Backups are failing
wait 70
heal
