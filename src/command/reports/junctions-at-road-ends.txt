Every trip has a route.

Totals (times in minutes)
                                             before                       after
Trips with a route                              110                         110
Trips with no route                               0                           0
Total travel time                     860.00 ± 0.01               720.00 ± 0.01
With ideal routing                    860.00 ± 0.01               720.00 ± 0.01
Lost to selfish routing  inconclusive (0.00 ± 0.01)  inconclusive (0.00 ± 0.01)

Each added road, with the rest of the proposal in place
New: BETTER
  Total travel time falls by 40.00 ± 0.01 minutes (5.26%).

Each added road alone, in today's town
New: WORSE
  Total travel time rises by 60.00 ± 0.01 minutes (6.98%).

Verdict: BETTER
  Total travel time falls by 140.00 ± 0.01 minutes (16.28%).
