# r2 restarts between two views, and is still waiting for view 1 afterward.
lie r0 silent
drop new-view to r2
ann: open Login fails
wait 58
restart r2
expect r2 waiting for view 1
heal
