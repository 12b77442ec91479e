# The primary ignores bo but serves ann. The others see that bo is being passed over, and r1 takes over.
lie r0 deaf to bo
bo: open Slow search
wait 20
ann: open Login fails
