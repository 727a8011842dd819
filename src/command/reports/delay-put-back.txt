Every trip has a route.

Totals (times in minutes)
                                             before                       after
Trips with a route                              100                         100
Trips with no route                               0                           0
Total travel time                   1,150.00 ± 0.01               575.00 ± 0.01
With ideal routing                  1,150.00 ± 0.01               575.00 ± 0.01
Lost to selfish routing  inconclusive (0.00 ± 0.01)  inconclusive (0.00 ± 0.01)

Each added road, with the rest of the proposal in place
New: BETTER
  Total travel time falls by 575.00 ± 0.01 minutes (50.00%).

Verdict: BETTER
  Total travel time falls by 575.00 ± 0.01 minutes (50.00%).
