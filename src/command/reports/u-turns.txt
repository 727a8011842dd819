Routes before the change
From  To  Trips  Minutes  Roads
A     B    40.0     8.00  In > Far > Far > Out

Routes after the change
From  To  Trips  Minutes  Roads
A     B    40.0     6.00  In > Mid > Mid > Out

Every trip has a route.

Totals (times in minutes)
                                             before                       after
Trips with a route                               40                          40
Trips with no route                               0                           0
Total travel time                     320.00 ± 0.01               240.00 ± 0.01
With ideal routing                    320.00 ± 0.01               240.00 ± 0.01
Lost to selfish routing  inconclusive (0.00 ± 0.01)  inconclusive (0.00 ± 0.01)

Verdict: BETTER
  Total travel time falls by 80.00 ± 0.01 minutes (25.00%).
