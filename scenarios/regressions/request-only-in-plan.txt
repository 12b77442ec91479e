# r1 never hears ann before view 1, but its plan has her request, so that's its one position.
delay 1 1
drop commit
drop request to r1
ann: open Login fails
wait 50
heal
drop commit
wait 15
heal
settle
expect r2 executed 1
