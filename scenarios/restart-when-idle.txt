# r2 restarts between two requests, and keeps its log.
ann: open Login fails
settle
restart r2
expect r2 executed 1
ann: close 1
