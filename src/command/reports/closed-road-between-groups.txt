Every trip has a route.

Totals (times in minutes)
                                             before                       after
Trips with a route                                6                           6
Trips with no route                               0                           0
Total travel time                      58.00 ± 0.01                32.00 ± 0.01
With ideal routing                     58.00 ± 0.01                32.00 ± 0.01
Lost to selfish routing  inconclusive (0.00 ± 0.01)  inconclusive (0.00 ± 0.01)

Each added road, with the rest of the proposal in place
West: BETTER
  Total travel time falls by 20.00 ± 0.01 minutes (38.46%).
Up: BETTER
  Total travel time falls by 6.00 ± 0.01 minutes (15.79%).
East: BETTER
  Total travel time falls by 20.00 ± 0.01 minutes (38.46%).
Down: BETTER
  Total travel time falls by 6.00 ± 0.01 minutes (15.79%).
West + East: BETTER
  Total travel time falls by 20.00 ± 0.01 minutes (38.46%).
Up + Down: BETTER
  Total travel time falls by 6.00 ± 0.01 minutes (15.79%).

Each added road alone, in today's town
West: INCONCLUSIVE
  The change of 0.00 ± 0.01 minutes is within the solver's error: inconclusive.
Up: INCONCLUSIVE
  The change of 0.00 ± 0.01 minutes is within the solver's error: inconclusive.
East: INCONCLUSIVE
  The change of 0.00 ± 0.01 minutes is within the solver's error: inconclusive.
Down: INCONCLUSIVE
  The change of 0.00 ± 0.01 minutes is within the solver's error: inconclusive.
West + East: BETTER
  Total travel time falls by 20.00 ± 0.01 minutes (34.48%).
Up + Down: BETTER
  Total travel time falls by 6.00 ± 0.01 minutes (10.34%).

Verdict: BETTER
  Total travel time falls by 26.00 ± 0.01 minutes (44.83%).
