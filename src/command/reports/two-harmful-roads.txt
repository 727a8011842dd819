Every trip has a route.

Totals (times in minutes)
                                             before            after
Trips with a route                               50               50
Trips with no route                               0                0
Total travel time                   3,600.00 ± 0.01  3,300.00 ± 0.01
With ideal routing                  3,600.00 ± 0.01  2,687.50 ± 0.01
Lost to selfish routing  inconclusive (0.00 ± 0.01)    612.50 ± 0.01

Each added road, with the rest of the proposal in place
Cut1: INCONCLUSIVE
  The change of 0.00 ± 0.01 minutes is within the solver's error: inconclusive.
Cut2: INCONCLUSIVE
  The change of 0.00 ± 0.01 minutes is within the solver's error: inconclusive.
Bypass: BETTER
  Total travel time falls by 900.00 ± 0.01 minutes (21.43%).

Each added road alone, in today's town
Cut1: WORSE
  Total travel time rises by 600.00 ± 0.01 minutes (16.67%).
Cut2: WORSE
  Total travel time rises by 600.00 ± 0.01 minutes (16.67%).
Bypass: BETTER
  Total travel time falls by 900.00 ± 0.01 minutes (25.00%).

Verdict: BETTER
  Total travel time falls by 300.00 ± 0.01 minutes (8.33%).
