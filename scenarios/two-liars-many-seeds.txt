# Two liars tell r3 another story. What comes of that depends on the seed, so this plays a hundred.
# Options: --patience 200 --runs 100
# Exit code: 4
lie r0 equivocate to r3
lie r1 equivocate to r3
ann: open A
bo: open B
settle
expect r2 caught r0
expect r2 in view 1
expect ann#1 opened ticket 1
