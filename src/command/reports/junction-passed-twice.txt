Roads (flow and ideal flow in trips, delay in minutes)
                      Flow   Flow    Load   Load   Delay  Delay   Ideal  Ideal
Road  From   To     before  after  before  after  before  after  before  after
In    A      Cross    60.0  100.0     60%   100%    0.00   0.00    30.0  100.0
Out   Cross  B        60.0  100.0     60%   100%    0.00   0.00    30.0  100.0
Spur  Cross  End      60.0  100.0     60%   100%    0.00   0.00    30.0  100.0
Spur  End    Cross    60.0  100.0     60%   100%    0.00   0.00    30.0  100.0
Long  A      B        40.0    0.0     40%     0%    0.00   0.00    70.0    0.0

Junctions (flow and ideal flow in passes, delay in minutes)
         Flow   Flow    Load   Load   Delay  Delay   Ideal  Ideal
Place  before  after  before  after  before  after  before  after
Cross   120.0  200.0    120%   100%    2.40   0.15    60.0  200.0
End         -  100.0       -    25%       -   0.00       -  100.0

Journeys (average minutes per trip)
                   Time   Time   Ideal  Ideal
From  To  Trips  before  after  before  after
A     B     100    9.80   6.55    9.08   6.55

Routes before the change
From  To  Trips  Minutes  Roads
A     B    60.0     9.80  In > Spur > Spur > Out
A     B    40.0     9.80  Long

Routes after the change
From  To  Trips  Minutes  Roads
A     B   100.0     6.55  In > Spur > Spur > Out

Every trip has a route.

Totals (times in minutes)
                                before                       after
Trips with a route                 100                         100
Trips with no route                  0                           0
Total travel time        980.00 ± 0.01               655.00 ± 0.01
With ideal routing       908.00 ± 0.01               655.00 ± 0.01
Lost to selfish routing   72.00 ± 0.01  inconclusive (0.00 ± 0.01)

Verdict: BETTER
  Total travel time falls by 325.00 ± 0.01 minutes (33.16%).
