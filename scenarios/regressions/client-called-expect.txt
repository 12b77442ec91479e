# A client may be called `expect`. This one is cut off, so its request is never answered.
# Options: --patience 1200
# Exit code: 5
cut expect
expect: open A
settle
expect expect#1 opened ticket 1
expect r0 executed 0
