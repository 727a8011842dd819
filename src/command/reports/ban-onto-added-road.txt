Every trip has a route.

Totals (times in minutes)
                                             before            after
Trips with a route                               40               40
Trips with no route                               0                0
Total travel time                   2,600.00 ± 0.01  3,200.00 ± 0.01
With ideal routing                  2,600.00 ± 0.01  2,587.50 ± 0.01
Lost to selfish routing  inconclusive (0.00 ± 0.01)    612.50 ± 0.01

Each added road, with the rest of the proposal in place
Cut1: INCONCLUSIVE
  The change of 0.00 ± 0.01 minutes is within the solver's error: inconclusive.
Cut2: WORSE
  Total travel time rises by 600.00 ± 0.01 minutes (23.08%).

Each added road alone, in today's town
Cut1: INCONCLUSIVE
  The change of 0.00 ± 0.01 minutes is within the solver's error: inconclusive.
Cut2: WORSE
  Total travel time rises by 600.00 ± 0.01 minutes (23.08%).

Verdict: WORSE
  Total travel time rises by 600.00 ± 0.01 minutes (23.08%).
