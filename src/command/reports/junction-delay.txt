Roads (flow and ideal flow in trips, delay in minutes)
Road    From   To     Flow  Load  Delay  Ideal
West    W      Cross  70.0   70%   0.00   32.5
East    Cross  E      60.0   60%   0.00   22.5
North   N      Cross  15.0   15%   0.00   15.0
South   Cross  S      20.0   20%   0.00   20.0
Bypass  W      E      40.0   40%   0.00   77.5

Junctions (flow and ideal flow in passes, delay in minutes)
Place  Flow  Load  Delay  Ideal
Cross  75.0   75%   3.00   37.5

Journeys (average minutes per trip)
From   To     Trips  Time  Ideal
W      E        100  8.00   7.66
W      Cross     10  2.00   2.00
Cross  S          5  1.00   1.00
N      S         15  6.00   4.50

Routes
From   To     Trips  Minutes  Roads
W      E       60.0     8.00  West > East
W      E       40.0     8.00  Bypass
W      Cross   10.0     2.00  West
Cross  S        5.0     1.00  South
N      S       15.0     6.00  North > South

Every trip has a route.

Totals (times in minutes)
Trips with a route                 130
Trips with no route                  0
Total travel time        915.00 ± 0.01
With ideal routing       858.75 ± 0.01
Lost to selfish routing   56.25 ± 0.01
