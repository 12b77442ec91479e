# After a view change has filled a gap, each refusal is an answer that takes a position.
lie r0 skip
ann: open Login fails
ann: close 1
ann: assign 1 bo
ann: close 2
