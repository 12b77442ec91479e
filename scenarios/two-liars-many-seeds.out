Seeds 1 to 100
Ticks: least 12, median 20, most 228 (seed 21)
There's more than one liar, so nothing is promised.
DIVERGED: 32 of 100, first with seed 1
FOOLED: 1 of 100, first with seed 99
UNCONFIRMED: 1 of 100, first with seed 21
UNMET line 10: 74 of 100, first with seed 2
UNMET line 11: 36 of 100, first with seed 3
Passed: 9 of 100
