Every trip has a route.

Totals (times in minutes)
                                             before                       after
Trips with a route                                4                           4
Trips with no route                               0                           0
Total travel time                      20.00 ± 0.01                12.00 ± 0.01
With ideal routing                     20.00 ± 0.01                12.00 ± 0.01
Lost to selfish routing  inconclusive (0.00 ± 0.01)  inconclusive (0.00 ± 0.01)

No journey was found to be worse.

Verdict: BETTER
  Total travel time falls by 8.00 ± 0.01 minutes (40.00%).
