2027-01-11 to 2027-01-31  credit    basic  2 users, 21/31 of 30.00      -20.32
2027-01-11 to 2027-01-14  fee       team   2 users, 4/31 of 76.00         9.80
2027-01-15 to 2027-01-21  fee       team   5 users, 7/31 of 100.00       22.58
2027-01-22 to 2027-01-25  paused    team   4 days                         0.00
2027-01-26 to 2027-01-31  fee       team   5 users, 6/31 of 100.00       19.35
2027-01-01 to 2027-01-10  included  basic  10500 calls                    0.00
2027-01-11 to 2027-01-31  included  team   42000 calls                    0.00
2027-02-01 to 2027-02-28  renewal   basic  5 users, in advance           45.00
total                                                                    76.41
