# The primary skips a position, so nothing after it can be executed. The next view fills the gap.
lie r0 skip
ann: open Login fails
ann: close 1
