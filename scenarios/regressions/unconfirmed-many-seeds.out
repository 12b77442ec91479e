Seeds 1 to 5
Ticks: least 39, median 41, most 41 (seed 1)
There's more than one liar, so nothing is promised.
UNCONFIRMED: 5 of 5, first with seed 1
UNANSWERED: 5 of 5, first with seed 1
Passed: 0 of 5
