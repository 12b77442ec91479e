lie r0 equivocate to r3
lie r1 equivocate to r3
ann: open A
bo: open B
settle
expect r2 caught r0
expect r2 in view 1
expect ann#1 opened ticket 1
