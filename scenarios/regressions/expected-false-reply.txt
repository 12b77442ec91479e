# Two liars fool ann. The script expects the false reply, but that doesn't excuse it.
# Exit code: 4
lie r0 false-reply
lie r1 false-reply
drop reply from r2 r3
ann: open A
settle
expect ann#1 opened ticket 101
expect r2 in view 1
