Roads (flow and ideal flow in trips, delay in minutes)
Road     From      To          Flow  Load  Delay  Ideal
High St  Mill      Old Quay  closed     -      -      -
High St  Old Quay  Mill         4.0   40%   0.00    4.0
Lane     Mill      Old Quay     3.0   30%   0.00    3.0
Lane     Old Quay  Mill         0.0    0%   0.00    0.0

Journeys (average minutes per trip)
From      To        Trips  Time  Ideal
Mill      Old Quay      3  6.00   6.00
Mill      Mill          5  0.00   0.00
Old Quay  Mill          4  3.00   3.00

Routes
From      To        Trips  Minutes  Roads
Mill      Old Quay    3.0     6.00  Lane
Mill      Mill        5.0     0.00  -
Old Quay  Mill        4.0     3.00  High St

Every trip has a route.

Totals (times in minutes)
Trips with a route                               12
Trips with no route                               0
Total travel time                      30.00 ± 0.01
With ideal routing                     30.00 ± 0.01
Lost to selfish routing  inconclusive (0.00 ± 0.01)
