Trips with no possible route
               Trips  Trips
From  To      before  after
Mill  Island       0      1
Mill  Point        0      3

Totals (times in minutes)
                                             before                       after
Trips with a route                            1,214                       1,210
Trips with no route                               0                           4
Total travel time                   4,845.00 ± 0.01             6,054.00 ± 0.01
With ideal routing                  4,845.00 ± 0.01             6,054.00 ± 0.01
Lost to selfish routing  inconclusive (0.00 ± 0.01)  inconclusive (0.00 ± 0.01)

Journeys made worse (times in minutes)
From  To      Trips  Before     After     Extra
Mill  Point       3    6.00  no route         -
Mill  Island      1    5.00  no route         -
Mill  Farm    1,200    4.00      5.00  1,200.00
Mill  Quay        2    3.00     11.00     16.00
Mill  Hill        8    2.00      4.00     16.00
In all: 5 journeys, 1,214 trips.

Verdict: CUTS OFF 4 trips that had a route
  For the 1,210 trips with a route either way:
  Total travel time rises by 1,232.00 ± 0.01 minutes (25.55%).
