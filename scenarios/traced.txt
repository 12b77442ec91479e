# The run ends with 12 of its 44 messages on their way.
# Options: --trace
ann: open x
