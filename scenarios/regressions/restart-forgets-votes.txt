# r3 restarts before it has executed the request, and has to wait for the votes to be resent.
drop pre-prepare to r3
ann: open Login fails
wait 9
restart r3
wait 3
expect r3 executed 0
settle
expect r3 executed 1
