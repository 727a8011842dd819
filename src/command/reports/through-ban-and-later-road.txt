Routes before the change
From    To      Trips  Minutes  Roads
A       B        50.0    10.00  Main
A       Estate   25.0     1.00  In
Estate  B        30.0     4.00  Out

Routes after the change
From    To      Trips  Minutes  Roads
A       B        50.0    10.00  Main
A       Estate   25.0     1.00  In
Estate  B        30.0     2.00  New

Every trip has a route.

Totals (times in minutes)
                                             before                       after
Trips with a route                              105                         105
Trips with no route                               0                           0
Total travel time                     645.00 ± 0.01               585.00 ± 0.01
With ideal routing                    645.00 ± 0.01               585.00 ± 0.01
Lost to selfish routing  inconclusive (0.00 ± 0.01)  inconclusive (0.00 ± 0.01)

Each added road, with the rest of the proposal in place
New: BETTER
  Total travel time falls by 60.00 ± 0.01 minutes (9.30%).

Verdict: BETTER
  Total travel time falls by 60.00 ± 0.01 minutes (9.30%).
