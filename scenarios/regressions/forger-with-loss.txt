# A forger on a lossy network. The report shows only its first forgery of each kind.
# Options: --seed 3
loss 20
lie r3 forge
lie r3 false-alarm
ann: open Login fails
ann: assign 1 cy
