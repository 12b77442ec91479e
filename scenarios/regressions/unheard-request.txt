# bo is cut off before he asks, so r0's other story can't be his request.
# Options: --patience 100
# Exit code: 1
ann: open Login fails
settle
cut bo
bo: close 1
lie r0 equivocate to r1 r2 r3
ann: assign 1 cy
