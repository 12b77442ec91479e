# Nobody is honest, so no reply can be confirmed. A comment may hold a tab:	like that one.
# Exit code: 1
lie r0 bad-plan
lie r1 bad-plan
lie r2 bad-plan
lie r3 bad-plan
ann: open A
