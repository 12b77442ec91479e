# The primary is caught telling two stories, and every expectation is met.
lie r0 equivocate to r3
ann: open A
bo: open B
ann: assign 1 ops:cy
expect r1 in view 0
settle
expect r3 caught r0
expect r2 in view 1
expect r1 executed 3
expect ann#2 assigned ticket 1 to ops:cy
