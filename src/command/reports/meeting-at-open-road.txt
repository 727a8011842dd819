Every trip has a route.

Totals (times in minutes)
                                             before                       after
Trips with a route                                4                           4
Trips with no route                               0                           0
Total travel time                      40.00 ± 0.01                20.00 ± 0.01
With ideal routing                     40.00 ± 0.01                20.00 ± 0.01
Lost to selfish routing  inconclusive (0.00 ± 0.01)  inconclusive (0.00 ± 0.01)

Each added road, with the rest of the proposal in place
West: BETTER
  Total travel time falls by 20.00 ± 0.01 minutes (50.00%).
East: BETTER
  Total travel time falls by 20.00 ± 0.01 minutes (50.00%).

Each added road alone, in today's town
West: INCONCLUSIVE
  The change of 0.00 ± 0.01 minutes is within the solver's error: inconclusive.
East: INCONCLUSIVE
  The change of 0.00 ± 0.01 minutes is within the solver's error: inconclusive.

Verdict: BETTER
  Total travel time falls by 20.00 ± 0.01 minutes (50.00%).
