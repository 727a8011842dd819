Trips with no possible route
             Trips  Trips
From  To    before  after
Mill  Isle       0      1
Farm  Quay       3      0

Totals (times in minutes)
                                             before                       after
Trips with a route                                5                           7
Trips with no route                               3                           1
Total travel time                      22.00 ± 0.01                31.00 ± 0.01
With ideal routing                     22.00 ± 0.01                31.00 ± 0.01
Lost to selfish routing  inconclusive (0.00 ± 0.01)  inconclusive (0.00 ± 0.01)

Each added road, with the rest of the proposal in place
Track: CONNECTS 3 trips that would have no route without it
  For the 4 trips with a route either way:
  The change of 0.00 ± 0.01 minutes is within the solver's error: inconclusive.

Each added road alone, in today's town
Track: CONNECTS 3 trips that had no route
  For the 5 trips with a route either way:
  The change of 0.00 ± 0.01 minutes is within the solver's error: inconclusive.

Verdict: CUTS OFF 1 trip that had a route
  It connects 3 trips that had none.
  For the 4 trips with a route either way:
  Total travel time falls by 4.00 ± 0.01 minutes (20.00%).
