Routes before the change
From  To    Trips  Minutes  Roads
Mill  Quay    1.0     5.00  High > Lane

Routes after the change
From  To    Trips  Minutes  Roads
Mill  Quay    1.0     7.00  High > Lane
Farm  Quay    5.0     9.00  Track > Lane

Trips with no possible route
               Trips  Trips
From    To    before  after
Farm    Quay       5      0
Island  Quay       7      7

Totals (times in minutes)
                                             before                       after
Trips with a route                                1                           6
Trips with no route                              12                           7
Total travel time                       5.00 ± 0.01                52.00 ± 0.01
With ideal routing                      5.00 ± 0.01                52.00 ± 0.01
Lost to selfish routing  inconclusive (0.00 ± 0.01)  inconclusive (0.00 ± 0.01)

Each added road, with the rest of the proposal in place
Track: CONNECTS 5 trips that would have no route without it, but WORSE for the rest
  For the 1 trip with a route either way:
  Total travel time rises by 0.83 ± 0.01 minutes (13.51%).

Each added road alone, in today's town
Track: CONNECTS 5 trips that had no route, but WORSE for the rest
  For the 1 trip with a route either way:
  Total travel time rises by 2.00 ± 0.01 minutes (40.00%).

Journeys made worse (times in minutes)
From  To    Trips  Before  After  Extra
Mill  Quay      1    5.00   7.00   2.00
In all: 1 journey, 1 trip.

Verdict: CONNECTS 5 trips that had no route, but WORSE for the rest
  For the 1 trip with a route either way:
  Total travel time rises by 2.00 ± 0.01 minutes (40.00%).
