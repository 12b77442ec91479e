# The replicas that caught r0 restart. They stay in view 1, and r1's catch still counts.
lie r0 equivocate to r3
ann: open Login fails
settle
restart r1
restart r2
restart r3
expect r1 in view 1
expect r1 caught r0
bo: assign 1 cy
