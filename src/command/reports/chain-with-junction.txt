Roads (flow and ideal flow in trips, delay in minutes)
                    Flow   Flow    Load   Load   Delay  Delay   Ideal  Ideal
Road    From  To  before  after  before  after  before  after  before  after
Old     A     B      4.0    0.0     40%     0%    0.00   0.00     4.0    0.0
Lane    C     D      2.0    0.0     20%     0%    0.00   0.00     2.0    0.0
West    A     M        -    4.0       -    40%       -   0.00       -    4.0
Spur    C     D        -    2.0       -    20%       -   0.00       -    2.0
East    N     B        -    4.0       -    40%       -   0.00       -    4.0
Middle  M     N        -    4.0       -    40%       -   0.00       -    4.0

Junctions (flow and ideal flow in passes, delay in minutes)
         Flow   Flow    Load   Load   Delay  Delay   Ideal  Ideal
Place  before  after  before  after  before  after  before  after
N           -    4.0       -    40%       -   0.00       -    4.0

Journeys (average minutes per trip)
                   Time   Time   Ideal  Ideal
From  To  Trips  before  after  before  after
A     B       4   20.00  10.00   20.00  10.00
C     D       2    9.00   6.00    9.00   6.00

Every trip has a route.

Totals (times in minutes)
                                             before                       after
Trips with a route                                6                           6
Trips with no route                               0                           0
Total travel time                      98.00 ± 0.01                52.00 ± 0.01
With ideal routing                     98.00 ± 0.01                52.00 ± 0.01
Lost to selfish routing  inconclusive (0.00 ± 0.01)  inconclusive (0.00 ± 0.01)

Each added road, with the rest of the proposal in place
West: BETTER
  Total travel time falls by 40.00 ± 0.01 minutes (43.48%).
Spur: BETTER
  Total travel time falls by 6.00 ± 0.01 minutes (10.34%).
East: BETTER
  Total travel time falls by 40.00 ± 0.01 minutes (43.48%).
Middle: BETTER
  Total travel time falls by 40.00 ± 0.01 minutes (43.48%).
West + East + Middle: BETTER
  Total travel time falls by 40.00 ± 0.01 minutes (43.48%).

Each added road alone, in today's town
West: INCONCLUSIVE
  The change of 0.00 ± 0.01 minutes is within the solver's error: inconclusive.
Spur: BETTER
  Total travel time falls by 6.00 ± 0.01 minutes (6.12%).
East: INCONCLUSIVE
  The change of 0.00 ± 0.01 minutes is within the solver's error: inconclusive.
Middle: INCONCLUSIVE
  The change of 0.00 ± 0.01 minutes is within the solver's error: inconclusive.
West + East + Middle: BETTER
  Total travel time falls by 40.00 ± 0.01 minutes (40.82%).

Verdict: BETTER
  Total travel time falls by 46.00 ± 0.01 minutes (46.94%).
