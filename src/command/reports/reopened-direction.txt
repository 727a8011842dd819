Every trip has a route.

Totals (times in minutes)
                                             before                       after
Trips with a route                              110                         110
Trips with no route                               0                           0
Total travel time                   2,220.00 ± 0.01               650.00 ± 0.01
With ideal routing                  2,220.00 ± 0.01               650.00 ± 0.01
Lost to selfish routing  inconclusive (0.00 ± 0.01)  inconclusive (0.00 ± 0.01)

Each added road, with the rest of the proposal in place
Ford: BETTER
  Total travel time falls by 1,000.00 ± 0.01 minutes (60.61%).

Each added road alone, in today's town
Ford: BETTER
  Total travel time falls by 1,500.00 ± 0.01 minutes (67.57%).

Verdict: BETTER
  Total travel time falls by 1,570.00 ± 0.01 minutes (70.72%).
