Every trip has a route.

Totals (times in minutes)
                                             before                       after
Trips with a route                                7                           7
Trips with no route                               0                           0
Total travel time                      74.00 ± 0.01                55.00 ± 0.01
With ideal routing                     74.00 ± 0.01                55.00 ± 0.01
Lost to selfish routing  inconclusive (0.00 ± 0.01)  inconclusive (0.00 ± 0.01)

Each added road, with the rest of the proposal in place
West: BETTER
  Total travel time falls by 12.00 ± 0.01 minutes (17.91%).
East: BETTER
  Total travel time falls by 12.00 ± 0.01 minutes (17.91%).
West + East: BETTER
  Total travel time falls by 12.00 ± 0.01 minutes (17.91%).

Each added road alone, in today's town
West: INCONCLUSIVE
  The change of 0.00 ± 0.01 minutes is within the solver's error: inconclusive.
East: INCONCLUSIVE
  The change of 0.00 ± 0.01 minutes is within the solver's error: inconclusive.
West + East: BETTER
  Total travel time falls by 15.00 ± 0.01 minutes (20.27%).

Verdict: BETTER
  Total travel time falls by 19.00 ± 0.01 minutes (25.68%).
