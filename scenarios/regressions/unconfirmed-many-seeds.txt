# On every seed, ann's reply is unconfirmed and bo gets none. Each run counts under both.
# Options: --runs 5 --patience 30
# Exit code: 1
lie r0 false-reply
lie r1 false-reply
drop commit to r2 r3
cut bo
ann: open x
bo: open y
