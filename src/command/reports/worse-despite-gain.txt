Roads (flow and ideal flow in trips, delay in minutes)
                        Flow   Flow    Load   Load   Delay  Delay   Ideal  Ideal
Road  From    To      before  after  before  after  before  after  before  after
Ring  Hill    Quay      10.0    0.0    100%     0%    0.00   0.00    10.0    0.0
High  Market  Quay      10.0   20.0    100%   200%    1.00   2.00    10.0   20.0
Lane  Mill    Market     6.0    6.0     60%    60%    0.00   0.00     6.0    6.0
Link  Hill    Market       -   10.0       -   100%       -   0.00       -   10.0

Journeys (average minutes per trip)
                       Time   Time   Ideal  Ideal
From    To    Trips  before  after  before  after
Hill    Quay     10   20.00   7.00   20.00   7.00
Market  Quay      4    3.00   4.00    3.00   4.00
Mill    Quay      6    4.00   5.00    4.00   5.00

Every trip has a route.

Totals (times in minutes)
                                             before                       after
Trips with a route                               20                          20
Trips with no route                               0                           0
Total travel time                     236.00 ± 0.01               116.00 ± 0.01
With ideal routing                    236.00 ± 0.01               116.00 ± 0.01
Lost to selfish routing  inconclusive (0.00 ± 0.01)  inconclusive (0.00 ± 0.01)

Each added road, with the rest of the proposal in place
Link: BETTER
  Total travel time falls by 120.00 ± 0.01 minutes (50.85%).

Journeys made worse (times in minutes)
From    To    Trips  Before  After  Extra
Mill    Quay      6    4.00   5.00   6.00
Market  Quay      4    3.00   4.00   4.00
In all: 2 journeys, 10 trips.

Verdict: BETTER
  Total travel time falls by 120.00 ± 0.01 minutes (50.85%).
