ann: open A
bo: open B
settle
expect ann#1 opened ticket 1
