# r1 restarts a tick before it announces view 1. The plan has ann's request, so that's its one position.
delay 1 1
drop commit
ann: open Login fails
wait 41
restart r1
wait 20
heal
settle
expect r2 executed 1
