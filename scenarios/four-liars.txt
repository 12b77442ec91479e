# nobody	is honest
lie r0 bad-plan
lie r1 bad-plan
lie r2 bad-plan
lie r3 bad-plan
ann: open A
