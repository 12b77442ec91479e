# Whether ann or bo gets ticket 1 depends on the seed, so this plays ten seeds.
# Options: --seed 1000 --runs 10
# Exit code: 5
ann: open A
bo: open B
settle
expect ann#1 opened ticket 1
