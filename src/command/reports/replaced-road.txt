Every trip has a route.

Totals (times in minutes)
                                             before                       after
Trips with a route                              100                         100
Trips with no route                               0                           0
Total travel time                     300.00 ± 0.01               900.00 ± 0.01
With ideal routing                    300.00 ± 0.01               900.00 ± 0.01
Lost to selfish routing  inconclusive (0.00 ± 0.01)  inconclusive (0.00 ± 0.01)

Each added road, with the rest of the proposal in place
New: CONNECTS 100 trips that would have no route without it

Each added road alone, in today's town
New: INCONCLUSIVE
  The change of 0.00 ± 0.01 minutes is within the solver's error: inconclusive.

Verdict: WORSE
  Total travel time rises by 600.00 ± 0.01 minutes (200.00%).
