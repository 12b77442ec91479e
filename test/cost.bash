# A helper for the scripts that time the program. It has no #! line, so it isn't run by itself.

# Prints the milliseconds of CPU time that it takes to play the script on standard input, with these
# options. The report is left in `out`.
cost() {
  local TIMEFORMAT=%3U
  { time "$PROGRAM" "$@" > out; } 2> seconds || return 1
  echo $((10#$(tr -dc 0-9 < seconds)))
}
