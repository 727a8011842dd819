Every trip has a route.

Totals (times in minutes)
                                             before                       after
Trips with a route                              100                         100
Trips with no route                               0                           0
Total travel time                   2,000.00 ± 0.01             2,000.00 ± 0.01
With ideal routing                  2,000.00 ± 0.01             2,000.00 ± 0.01
Lost to selfish routing  inconclusive (0.00 ± 0.01)  inconclusive (0.00 ± 0.01)

Warning: "Qauy" is a new place that only "New Bridge" touches. Is it misspelled?

Each added road, with the rest of the proposal in place
New Bridge: INCONCLUSIVE
  The change of 0.00 ± 0.01 minutes is within the solver's error: inconclusive.

Verdict: INCONCLUSIVE
  The change of 0.00 ± 0.01 minutes is within the solver's error: inconclusive.
