Trips with no possible route
             Trips  Trips
From  To    before  after
A     Isle       3      0

Totals (times in minutes)
                                             before                       after
Trips with a route                                4                           7
Trips with no route                               3                           0
Total travel time                      40.00 ± 0.01                26.00 ± 0.01
With ideal routing                     40.00 ± 0.01                26.00 ± 0.01
Lost to selfish routing  inconclusive (0.00 ± 0.01)  inconclusive (0.00 ± 0.01)

Each added road, with the rest of the proposal in place
Ford: CONNECTS 3 trips that would have no route without it
  For the 4 trips with a route either way:
  Total travel time falls by 20.00 ± 0.01 minutes (50.00%).
Bridge: BETTER
  Total travel time falls by 20.00 ± 0.01 minutes (43.48%).
Ford + Bridge: CONNECTS 3 trips that would have no route without it
  For the 4 trips with a route either way:
  Total travel time falls by 20.00 ± 0.01 minutes (50.00%).

Each added road alone, in today's town
Ford: CONNECTS 3 trips that had no route
  For the 4 trips with a route either way:
  The change of 0.00 ± 0.01 minutes is within the solver's error: inconclusive.
Bridge: INCONCLUSIVE
  The change of 0.00 ± 0.01 minutes is within the solver's error: inconclusive.
Ford + Bridge: CONNECTS 3 trips that had no route
  For the 4 trips with a route either way:
  Total travel time falls by 20.00 ± 0.01 minutes (50.00%).

Verdict: CONNECTS 3 trips that had no route
  For the 4 trips with a route either way:
  Total travel time falls by 20.00 ± 0.01 minutes (50.00%).
