Seeds 1000 to 1009
Ticks: least 9, median 10, most 11 (seed 1000)
UNMET line 7: 4 of 10, first with seed 1003
Passed: 6 of 10
