# r3 sends false replies twice over, signs the others' names and cries wolf. Nothing comes of it.
lie r3 false-reply
lie r3 forge
lie r3 false-alarm
ann: open Login fails
ann: close 1
ann: assign 1 bo
