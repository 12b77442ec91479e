# r3 alone gets a bad plan. Most of these expectations are wrong, and the report says what it found.
# Exit code: 5
lie r1 bad-plan to r3
drop commit
ann: open A
wait 45
expect ann#1 opened ticket 1
expect r3 rejected view 1
expect  r2   rejected view 1
heal
settle
expect r3 in view 2
expect r3 waiting for view 2
expect r0 executed 0
expect r0 caught r1
expect ann#1 opened ticket 2
