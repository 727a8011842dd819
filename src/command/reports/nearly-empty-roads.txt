Roads (flow and ideal flow in trips, delay in minutes)
Road  From  To      Flow  Load  Delay  Ideal
Gate  Yard  Street   0.0    0%   0.00    0.0
Ramp  Yard  Street   2.0    0%   0.00    2.0
Main  Home  Work     3.0   30%   0.00    3.0

Journeys (average minutes per trip)
From  To      Trips   Time  Ideal
Yard  Street      2   0.00   0.00
Home  Work        3  10.00  10.00

Every trip has a route.

Totals (times in minutes)
Trips with a route                                5
Trips with no route                               0
Total travel time                      30.00 ± 0.01
With ideal routing                     30.00 ± 0.01
Lost to selfish routing  inconclusive (0.00 ± 0.01)
