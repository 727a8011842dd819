Every trip has a route.

Totals (times in minutes)
                                             before          after
Trips with a route                                8              8
Trips with no route                               0              0
Total travel time                     380.00 ± 0.01  360.00 ± 0.01
With ideal routing                    380.00 ± 0.01  298.75 ± 0.01
Lost to selfish routing  inconclusive (0.00 ± 0.01)   61.25 ± 0.01

Each added road, with the rest of the proposal in place
Cut1a: INCONCLUSIVE
  The change of 0.00 ± 0.01 minutes is within the solver's error: inconclusive.
Cut1b: INCONCLUSIVE
  The change of 0.00 ± 0.01 minutes is within the solver's error: inconclusive.
Cut2a: INCONCLUSIVE
  The change of 0.00 ± 0.01 minutes is within the solver's error: inconclusive.
Cut2b: INCONCLUSIVE
  The change of 0.00 ± 0.01 minutes is within the solver's error: inconclusive.
Cut1a + Cut1b: INCONCLUSIVE
  The change of 0.00 ± 0.01 minutes is within the solver's error: inconclusive.
Cut2a + Cut2b: INCONCLUSIVE
  The change of 0.00 ± 0.01 minutes is within the solver's error: inconclusive.

Each added road alone, in today's town
Cut1a: INCONCLUSIVE
  The change of 0.00 ± 0.01 minutes is within the solver's error: inconclusive.
Cut1b: INCONCLUSIVE
  The change of 0.00 ± 0.01 minutes is within the solver's error: inconclusive.
Cut2a: INCONCLUSIVE
  The change of 0.00 ± 0.01 minutes is within the solver's error: inconclusive.
Cut2b: INCONCLUSIVE
  The change of 0.00 ± 0.01 minutes is within the solver's error: inconclusive.
Cut1a + Cut1b: WORSE
  Total travel time rises by 60.00 ± 0.01 minutes (15.79%).
Cut2a + Cut2b: WORSE
  Total travel time rises by 60.00 ± 0.01 minutes (15.79%).

Verdict: BETTER
  Total travel time falls by 20.00 ± 0.01 minutes (5.26%).
