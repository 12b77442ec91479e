# r1 stops lying, but r0 stays silent, so r1 takes over.
lie r0 silent
lie r1 silent
behave r1
ann: open A
