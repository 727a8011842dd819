Routes before the change
From  To  Trips  Minutes  Roads
A     B    10.0     6.00  Slow
A     C    20.0     7.00  Slower
A     D    37.0     4.00  Four > Five
A     Q     5.0     2.00  Four

Routes after the change
From  To  Trips  Minutes  Roads
A     B    10.0     2.00  One > Two
A     C    20.0     7.00  Slower
A     Q     5.0     2.00  Four

Trips with no possible route
           Trips  Trips
From  To  before  after
A     D        0     37

Totals (times in minutes)
                                             before                       after
Trips with a route                               72                          35
Trips with no route                               0                          37
Total travel time                     358.00 ± 0.01               170.00 ± 0.01
With ideal routing                    358.00 ± 0.01               170.00 ± 0.01
Lost to selfish routing  inconclusive (0.00 ± 0.01)  inconclusive (0.00 ± 0.01)

Verdict: CUTS OFF 37 trips that had a route
  For the 35 trips with a route either way:
  Total travel time falls by 40.00 ± 0.01 minutes (19.05%).
