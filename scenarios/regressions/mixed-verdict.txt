# One false reply is contradicted, two are never checked, and cy gets none.
# Options: --patience 15
# Exit code: 4
lie r0 false-reply
lie r1 false-reply
drop reply from r2 r3
ann: open A
settle
drop commit to r2 r3
drop request from cy
cy: close 1
ann: open B
bo: open C
