# A client may be called `restart`. A liar's restart gets no line in the report.
lie r0 silent
restart r0
restart: open Login fails
settle
expect restart#1 opened ticket 1
expect r1 in view 1
