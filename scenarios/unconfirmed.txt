# Two liars answer ann, and no honest replica gets to execute her request.
# Options: --patience 30
# Exit code: 1
lie r0 bad-plan
lie r1 bad-plan
drop commit to r2 r3
ann: open A
