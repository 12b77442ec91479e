Seeds 1 to 100
Ticks: least 9, median 14, most 219 (seed 64)
There's more than one liar, so nothing is promised.
DIVERGED: 81 of 100, first with seed 1
FOOLED: 75 of 100, first with seed 1
UNCONFIRMED: 2 of 100, first with seed 64
UNMET line 7: 52 of 100, first with seed 1
UNMET line 8: 34 of 100, first with seed 3
Passed: 3 of 100
