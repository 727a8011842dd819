Every trip has a route.

Totals (times in minutes)
                                             before                       after
Trips with a route                                6                           6
Trips with no route                               0                           0
Total travel time                      98.00 ± 0.01                16.00 ± 0.01
With ideal routing                     98.00 ± 0.01                16.00 ± 0.01
Lost to selfish routing  inconclusive (0.00 ± 0.01)  inconclusive (0.00 ± 0.01)

Each added road, with the rest of the proposal in place
New: BETTER
  Total travel time falls by 8.00 ± 0.01 minutes (33.33%).

Each added road alone, in today's town
New: BETTER
  Total travel time falls by 68.00 ± 0.01 minutes (69.39%).

Verdict: BETTER
  Total travel time falls by 82.00 ± 0.01 minutes (83.67%).
