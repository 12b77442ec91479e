cut expect
expect: open A
settle
expect expect#1 opened ticket 1
expect r0 executed 0
