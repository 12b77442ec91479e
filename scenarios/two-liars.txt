# One liar too many. While r2 and r3 can't compare notes, r0 and r1 tell them different stories.
# Exit code: 4
lie r0 equivocate to r3
lie r1 equivocate to r3
drop all from r2 r3 to r2 r3
ann: open Login fails
bo: open Slow search
