# The primary tells r3 another story than it tells r1 and r2. They catch it, and r1 takes over.
lie r0 equivocate to r3
ann: open Login fails
bo: open Slow search
ann: assign 1 cy
