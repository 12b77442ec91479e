ann: open Login fails
settle
restart r2
expect r2 executed 1
ann: close 1
