// Junctions that take time to pass.
import server/scenarios { CommandResult, run_command }
import ../main { expect_report, with_town }

test "a junction delays the trips that pass it, and not those that start or end there"
    with scenarios {
  town = """
    road West W -> Cross minutes 2 capacity 100 delay 0
    road East Cross -> E minutes 2 capacity 100 delay 0
    road North N -> Cross minutes 1 capacity 100 delay 0
    road South Cross -> S minutes 1 capacity 100 delay 0
    road Bypass W -> E minutes 8 capacity 100 delay 0
    junction Cross minutes 1 capacity 100 delay 4 power 1
    trips W -> E 100
    trips W -> Cross 10
    trips Cross -> S 5
    trips N -> S 15
    """
  expected = """
    Roads (flow and ideal flow in trips, delay in minutes)
    Road    From   To     Flow  Load  Delay  Ideal
    West    W      Cross  70.0   70%   0.00   32.5
    East    Cross  E      60.0   60%   0.00   22.5
    North   N      Cross  15.0   15%   0.00   15.0
    South   Cross  S      20.0   20%   0.00   20.0
    Bypass  W      E      40.0   40%   0.00   77.5

    Junctions (flow and ideal flow in passes, delay in minutes)
    Place  Flow  Load  Delay  Ideal
    Cross  75.0   75%   3.00   37.5

    Journeys (average minutes per trip)
    From   To     Trips  Time  Ideal
    W      E        100  8.00   7.66
    W      Cross     10  2.00   2.00
    Cross  S          5  1.00   1.00
    N      S         15  6.00   4.50

    Routes
    From   To     Trips  Minutes  Roads
    W      E       60.0     8.00  West > East
    W      E       40.0     8.00  Bypass
    W      Cross   10.0     2.00  West
    Cross  S        5.0     1.00  South
    N      S       15.0     6.00  North > South

    Every trip has a route.

    Totals (times in minutes)
    Trips with a route                 130
    Trips with no route                  0
    Total travel time        915.00 ± 0.01
    With ideal routing       858.75 ± 0.01
    Lost to selfish routing   56.25 ± 0.01

    """
  with_town(town, () => {
    expect run_command("town --routes") == CommandResult { stdout: expected }
  })
}

test "a trip that passes a junction twice counts twice, and a later line replaces its settings"
    with scenarios {
  town = """
    road In A -> Cross minutes 1 capacity 100 delay 0
    road Out Cross -> B minutes 1 capacity 100 delay 0
    road Spur Cross <-> End minutes 1 capacity 100 delay 0
    road Long A -> B minutes 9.8 capacity 100 delay 0
    ban In onto Out at Cross
    junction Cross minutes 0.5 capacity 100 delay 2 power 1
    trips A -> B 100
    """
  proposal = """
    junction End minutes 0.25 capacity 400 delay 0
    junction Cross minutes 1 capacity 200
    """
  expected = """
    Roads (flow and ideal flow in trips, delay in minutes)
                          Flow   Flow    Load   Load   Delay  Delay   Ideal  Ideal
    Road  From   To     before  after  before  after  before  after  before  after
    In    A      Cross    60.0  100.0     60%   100%    0.00   0.00    30.0  100.0
    Out   Cross  B        60.0  100.0     60%   100%    0.00   0.00    30.0  100.0
    Spur  Cross  End      60.0  100.0     60%   100%    0.00   0.00    30.0  100.0
    Spur  End    Cross    60.0  100.0     60%   100%    0.00   0.00    30.0  100.0
    Long  A      B        40.0    0.0     40%     0%    0.00   0.00    70.0    0.0

    Junctions (flow and ideal flow in passes, delay in minutes)
             Flow   Flow    Load   Load   Delay  Delay   Ideal  Ideal
    Place  before  after  before  after  before  after  before  after
    Cross   120.0  200.0    120%   100%    2.40   0.15    60.0  200.0
    End         -  100.0       -    25%       -   0.00       -  100.0

    Journeys (average minutes per trip)
                       Time   Time   Ideal  Ideal
    From  To  Trips  before  after  before  after
    A     B     100    9.80   6.55    9.08   6.55

    Routes before the change
    From  To  Trips  Minutes  Roads
    A     B    60.0     9.80  In > Spur > Spur > Out
    A     B    40.0     9.80  Long

    Routes after the change
    From  To  Trips  Minutes  Roads
    A     B   100.0     6.55  In > Spur > Spur > Out

    Every trip has a route.

    Totals (times in minutes)
                                    before                       after
    Trips with a route                 100                         100
    Trips with no route                  0                           0
    Total travel time        980.00 ± 0.01               655.00 ± 0.01
    With ideal routing       908.00 ± 0.01               655.00 ± 0.01
    Lost to selfish routing   72.00 ± 0.01  inconclusive (0.00 ± 0.01)

    Verdict: BETTER
      Total travel time falls by 325.00 ± 0.01 minutes (33.16%).

    """
  expect_report(town, proposal, "--routes", expected)
}

test "a road that's judged alone has the proposal's junctions at its ends, and today's elsewhere"
    with scenarios {
  town = """
    road West A -> Mid minutes 2 capacity 100 delay 0
    road East Mid -> Gate minutes 2 capacity 100 delay 0
    road Exit Gate -> B minutes 1 capacity 100 delay 0
    road Lane Farm -> Mid minutes 6 capacity 100 delay 0
    junction Gate minutes 3 capacity 100 delay 0
    trips A -> B 100
    trips Farm -> Mid 10
    """
  proposal = """
    road New Farm -> Mid minutes 2 capacity 100 delay 0
    junction Mid minutes 0.5 capacity 200 delay 1 power 1
    junction Gate minutes 1 capacity 100 delay 0
    """
  expected = """
    Every trip has a route.

    Totals (times in minutes)
                                                 before                       after
    Trips with a route                              110                         110
    Trips with no route                               0                           0
    Total travel time                     860.00 ± 0.01               720.00 ± 0.01
    With ideal routing                    860.00 ± 0.01               720.00 ± 0.01
    Lost to selfish routing  inconclusive (0.00 ± 0.01)  inconclusive (0.00 ± 0.01)

    Each added road, with the rest of the proposal in place
    New: BETTER
      Total travel time falls by 40.00 ± 0.01 minutes (5.26%).

    Each added road alone, in today's town
    New: WORSE
      Total travel time rises by 60.00 ± 0.01 minutes (6.98%).

    Verdict: BETTER
      Total travel time falls by 140.00 ± 0.01 minutes (16.28%).

    """
  expect_report(town, proposal, "--summary", expected)
}

test "a road with a new junction is more than one road, so it's judged alone too" with scenarios {
  town = """
    road West A -> Mid minutes 2 capacity 100 delay 0
    road East Mid -> Gate minutes 2 capacity 100 delay 0
    road Exit Gate -> B minutes 1 capacity 100 delay 0
    road Lane Farm -> Mid minutes 6 capacity 100 delay 0
    junction Gate minutes 3 capacity 100 delay 0
    trips A -> B 100
    trips Farm -> Mid 10
    """
  proposal = """
    road New Farm -> Mid minutes 2 capacity 100 delay 0
    junction Mid minutes 0.5 capacity 200 delay 1 power 1
    """
  expected = """
    Every trip has a route.

    Totals (times in minutes)
                                                 before                       after
    Trips with a route                              110                         110
    Trips with no route                               0                           0
    Total travel time                     860.00 ± 0.01               920.00 ± 0.01
    With ideal routing                    860.00 ± 0.01               920.00 ± 0.01
    Lost to selfish routing  inconclusive (0.00 ± 0.01)  inconclusive (0.00 ± 0.01)

    Each added road, with the rest of the proposal in place
    New: BETTER
      Total travel time falls by 40.00 ± 0.01 minutes (4.17%).

    Each added road alone, in today's town
    New: WORSE
      Total travel time rises by 60.00 ± 0.01 minutes (6.98%).

    Verdict: WORSE
      Total travel time rises by 60.00 ± 0.01 minutes (6.98%).

    """
  expect_report(town, proposal, "--summary", expected)
}
