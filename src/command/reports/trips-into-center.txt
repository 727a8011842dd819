Trips with no possible route
From  To  Trips
P30   P0      1

Totals (times in minutes)
Trips with a route                               29
Trips with no route                               1
Total travel time                     510.00 ± 0.01
With ideal routing                    510.00 ± 0.01
Lost to selfish routing  inconclusive (0.00 ± 0.01)
