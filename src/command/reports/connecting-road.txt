Trips with no possible route
             Trips  Trips
From    To  before  after
Island  B        1      0

Totals (times in minutes)
                                             before                       after
Trips with a route                              100                         101
Trips with no route                               1                           0
Total travel time                   2,000.00 ± 0.01               805.00 ± 0.01
With ideal routing                  2,000.00 ± 0.01               805.00 ± 0.01
Lost to selfish routing  inconclusive (0.00 ± 0.01)  inconclusive (0.00 ± 0.01)

Each added road, with the rest of the proposal in place
West: BETTER
  Total travel time falls by 1,200.00 ± 0.01 minutes (59.85%).
East: BETTER
  Total travel time falls by 1,200.00 ± 0.01 minutes (59.85%).
Causeway: CONNECTS 1 trip that would have no route without it
  For the 100 trips with a route either way:
  The change of 0.00 ± 0.01 minutes is within the solver's error: inconclusive.
West + East: BETTER
  Total travel time falls by 1,200.00 ± 0.01 minutes (59.85%).

Each added road alone, in today's town
West: INCONCLUSIVE
  The change of 0.00 ± 0.01 minutes is within the solver's error: inconclusive.
East: INCONCLUSIVE
  The change of 0.00 ± 0.01 minutes is within the solver's error: inconclusive.
Causeway: CONNECTS 1 trip that had no route
  For the 100 trips with a route either way:
  The change of 0.00 ± 0.01 minutes is within the solver's error: inconclusive.
West + East: BETTER
  Total travel time falls by 1,200.00 ± 0.01 minutes (60.00%).

Verdict: CONNECTS 1 trip that had no route
  For the 100 trips with a route either way:
  Total travel time falls by 1,200.00 ± 0.01 minutes (60.00%).
