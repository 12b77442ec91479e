# The primary, r0, tells r3 another story than it tells r1 and r2.
lie r0 equivocate to r3
ann: open Login fails
