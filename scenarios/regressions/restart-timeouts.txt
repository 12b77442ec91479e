# A restart sets the timeouts back to zero, so the silent primary lasts longer.
lie r0 silent
ann: open Login fails
wait 30
restart r1
restart r2
restart r3
wait 45
expect r1 in view 0
