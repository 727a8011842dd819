// Added roads that are judged together, as a group.
import server/scenarios
import ../main { expect_report }
import ../samples { braess_with }

test "two harmful bypasses that are each written in two parts are flagged alone" with scenarios {
  town = braess_with(4) + """
    road Far X -> Y minutes 30 capacity 10 delay 0
    trips X -> Y 4
    """
  proposal = """
    road Cut1a North -> M1 minutes 0 capacity 10 delay 0
    road Cut1b M1 -> South minutes 0 capacity 10 delay 0
    road Cut2a North -> M2 minutes 0 capacity 10 delay 0
    road Cut2b M2 -> South minutes 0 capacity 10 delay 0
    change Far minutes 10
    """
  expected = """
    Every trip has a route.

    Totals (times in minutes)
                                                 before          after
    Trips with a route                                8              8
    Trips with no route                               0              0
    Total travel time                     380.00 ± 0.01  360.00 ± 0.01
    With ideal routing                    380.00 ± 0.01  298.75 ± 0.01
    Lost to selfish routing  inconclusive (0.00 ± 0.01)   61.25 ± 0.01

    Each added road, with the rest of the proposal in place
    Cut1a: INCONCLUSIVE
      The change of 0.00 ± 0.01 minutes is within the solver's error: inconclusive.
    Cut1b: INCONCLUSIVE
      The change of 0.00 ± 0.01 minutes is within the solver's error: inconclusive.
    Cut2a: INCONCLUSIVE
      The change of 0.00 ± 0.01 minutes is within the solver's error: inconclusive.
    Cut2b: INCONCLUSIVE
      The change of 0.00 ± 0.01 minutes is within the solver's error: inconclusive.
    Cut1a + Cut1b: INCONCLUSIVE
      The change of 0.00 ± 0.01 minutes is within the solver's error: inconclusive.
    Cut2a + Cut2b: INCONCLUSIVE
      The change of 0.00 ± 0.01 minutes is within the solver's error: inconclusive.

    Each added road alone, in today's town
    Cut1a: INCONCLUSIVE
      The change of 0.00 ± 0.01 minutes is within the solver's error: inconclusive.
    Cut1b: INCONCLUSIVE
      The change of 0.00 ± 0.01 minutes is within the solver's error: inconclusive.
    Cut2a: INCONCLUSIVE
      The change of 0.00 ± 0.01 minutes is within the solver's error: inconclusive.
    Cut2b: INCONCLUSIVE
      The change of 0.00 ± 0.01 minutes is within the solver's error: inconclusive.
    Cut1a + Cut1b: WORSE
      Total travel time rises by 60.00 ± 0.01 minutes (15.79%).
    Cut2a + Cut2b: WORSE
      Total travel time rises by 60.00 ± 0.01 minutes (15.79%).

    Verdict: BETTER
      Total travel time falls by 20.00 ± 0.01 minutes (5.26%).

    """
  expect_report(town, proposal, "--summary", expected)
}

test "a chain is named in the table's order, and has the junctions at every road's ends"
    with scenarios {
  town = """
    road Old A -> B minutes 20 capacity 10 delay 0
    road Lane C -> D minutes 9 capacity 10 delay 0
    trips A -> B 4
    trips C -> D 2
    """
  proposal = """
    road West A -> M minutes 2 capacity 10 delay 0
    road Spur C -> D minutes 6 capacity 10 delay 0
    road East N -> B minutes 3 capacity 10 delay 0
    road Middle M -> N minutes 4 capacity 10 delay 0
    junction N minutes 1 capacity 10 delay 0
    """
  expected = """
    Roads (flow and ideal flow in trips, delay in minutes)
                        Flow   Flow    Load   Load   Delay  Delay   Ideal  Ideal
    Road    From  To  before  after  before  after  before  after  before  after
    Old     A     B      4.0    0.0     40%     0%    0.00   0.00     4.0    0.0
    Lane    C     D      2.0    0.0     20%     0%    0.00   0.00     2.0    0.0
    West    A     M        -    4.0       -    40%       -   0.00       -    4.0
    Spur    C     D        -    2.0       -    20%       -   0.00       -    2.0
    East    N     B        -    4.0       -    40%       -   0.00       -    4.0
    Middle  M     N        -    4.0       -    40%       -   0.00       -    4.0

    Junctions (flow and ideal flow in passes, delay in minutes)
             Flow   Flow    Load   Load   Delay  Delay   Ideal  Ideal
    Place  before  after  before  after  before  after  before  after
    N           -    4.0       -    40%       -   0.00       -    4.0

    Journeys (average minutes per trip)
                       Time   Time   Ideal  Ideal
    From  To  Trips  before  after  before  after
    A     B       4   20.00  10.00   20.00  10.00
    C     D       2    9.00   6.00    9.00   6.00

    Every trip has a route.

    Totals (times in minutes)
                                                 before                       after
    Trips with a route                                6                           6
    Trips with no route                               0                           0
    Total travel time                      98.00 ± 0.01                52.00 ± 0.01
    With ideal routing                     98.00 ± 0.01                52.00 ± 0.01
    Lost to selfish routing  inconclusive (0.00 ± 0.01)  inconclusive (0.00 ± 0.01)

    Each added road, with the rest of the proposal in place
    West: BETTER
      Total travel time falls by 40.00 ± 0.01 minutes (43.48%).
    Spur: BETTER
      Total travel time falls by 6.00 ± 0.01 minutes (10.34%).
    East: BETTER
      Total travel time falls by 40.00 ± 0.01 minutes (43.48%).
    Middle: BETTER
      Total travel time falls by 40.00 ± 0.01 minutes (43.48%).
    West + East + Middle: BETTER
      Total travel time falls by 40.00 ± 0.01 minutes (43.48%).

    Each added road alone, in today's town
    West: INCONCLUSIVE
      The change of 0.00 ± 0.01 minutes is within the solver's error: inconclusive.
    Spur: BETTER
      Total travel time falls by 6.00 ± 0.01 minutes (6.12%).
    East: INCONCLUSIVE
      The change of 0.00 ± 0.01 minutes is within the solver's error: inconclusive.
    Middle: INCONCLUSIVE
      The change of 0.00 ± 0.01 minutes is within the solver's error: inconclusive.
    West + East + Middle: BETTER
      Total travel time falls by 40.00 ± 0.01 minutes (40.82%).

    Verdict: BETTER
      Total travel time falls by 46.00 ± 0.01 minutes (46.94%).

    """
  expect_report(town, proposal, "", expected)
}

test "a reopened road is grouped at a place that only closed roads touch today" with scenarios {
  town = """
    road Old A -> B minutes 10 capacity 10 delay 0
    road Ford A -> Isle minutes 2 capacity 10 delay 0
    close Ford
    trips A -> B 4
    trips A -> Isle 3
    """
  proposal = """
    open Ford
    road Bridge Isle -> B minutes 3 capacity 10 delay 0
    """
  expected = """
    Trips with no possible route
                 Trips  Trips
    From  To    before  after
    A     Isle       3      0

    Totals (times in minutes)
                                                 before                       after
    Trips with a route                                4                           7
    Trips with no route                               3                           0
    Total travel time                      40.00 ± 0.01                26.00 ± 0.01
    With ideal routing                     40.00 ± 0.01                26.00 ± 0.01
    Lost to selfish routing  inconclusive (0.00 ± 0.01)  inconclusive (0.00 ± 0.01)

    Each added road, with the rest of the proposal in place
    Ford: CONNECTS 3 trips that would have no route without it
      For the 4 trips with a route either way:
      Total travel time falls by 20.00 ± 0.01 minutes (50.00%).
    Bridge: BETTER
      Total travel time falls by 20.00 ± 0.01 minutes (43.48%).
    Ford + Bridge: CONNECTS 3 trips that would have no route without it
      For the 4 trips with a route either way:
      Total travel time falls by 20.00 ± 0.01 minutes (50.00%).

    Each added road alone, in today's town
    Ford: CONNECTS 3 trips that had no route
      For the 4 trips with a route either way:
      The change of 0.00 ± 0.01 minutes is within the solver's error: inconclusive.
    Bridge: INCONCLUSIVE
      The change of 0.00 ± 0.01 minutes is within the solver's error: inconclusive.
    Ford + Bridge: CONNECTS 3 trips that had no route
      For the 4 trips with a route either way:
      Total travel time falls by 20.00 ± 0.01 minutes (50.00%).

    Verdict: CONNECTS 3 trips that had no route
      For the 4 trips with a route either way:
      Total travel time falls by 20.00 ± 0.01 minutes (50.00%).

    """
  expect_report(town, proposal, "--summary", expected)
}

test "roads that meet at an open road aren't grouped" with scenarios {
  town = """
    road Old A -> B minutes 10 capacity 10 delay 0
    road Track M -> Farm minutes 1 capacity 10 delay 0
    trips A -> B 4
    """
  proposal = """
    road West A -> M minutes 2 capacity 10 delay 0
    road East M -> B minutes 3 capacity 10 delay 0
    """
  expected = """
    Every trip has a route.

    Totals (times in minutes)
                                                 before                       after
    Trips with a route                                4                           4
    Trips with no route                               0                           0
    Total travel time                      40.00 ± 0.01                20.00 ± 0.01
    With ideal routing                     40.00 ± 0.01                20.00 ± 0.01
    Lost to selfish routing  inconclusive (0.00 ± 0.01)  inconclusive (0.00 ± 0.01)

    Each added road, with the rest of the proposal in place
    West: BETTER
      Total travel time falls by 20.00 ± 0.01 minutes (50.00%).
    East: BETTER
      Total travel time falls by 20.00 ± 0.01 minutes (50.00%).

    Each added road alone, in today's town
    West: INCONCLUSIVE
      The change of 0.00 ± 0.01 minutes is within the solver's error: inconclusive.
    East: INCONCLUSIVE
      The change of 0.00 ± 0.01 minutes is within the solver's error: inconclusive.

    Verdict: BETTER
      Total travel time falls by 20.00 ± 0.01 minutes (50.00%).

    """
  expect_report(town, proposal, "--summary", expected)
}

test "a group that's judged alone keeps the proposal's bans onto it" with scenarios {
  town = """
    road High Home -> A minutes 1 capacity 10 delay 0
    road Old A -> B minutes 10 capacity 10 delay 0
    trips Home -> B 4
    trips A -> B 3
    """
  proposal = """
    road West A -> M minutes 2 capacity 10 delay 0
    road East M -> B minutes 3 capacity 10 delay 0
    ban High onto West at A
    change Old minutes 9
    """
  expected = """
    Every trip has a route.

    Totals (times in minutes)
                                                 before                       after
    Trips with a route                                7                           7
    Trips with no route                               0                           0
    Total travel time                      74.00 ± 0.01                55.00 ± 0.01
    With ideal routing                     74.00 ± 0.01                55.00 ± 0.01
    Lost to selfish routing  inconclusive (0.00 ± 0.01)  inconclusive (0.00 ± 0.01)

    Each added road, with the rest of the proposal in place
    West: BETTER
      Total travel time falls by 12.00 ± 0.01 minutes (17.91%).
    East: BETTER
      Total travel time falls by 12.00 ± 0.01 minutes (17.91%).
    West + East: BETTER
      Total travel time falls by 12.00 ± 0.01 minutes (17.91%).

    Each added road alone, in today's town
    West: INCONCLUSIVE
      The change of 0.00 ± 0.01 minutes is within the solver's error: inconclusive.
    East: INCONCLUSIVE
      The change of 0.00 ± 0.01 minutes is within the solver's error: inconclusive.
    West + East: BETTER
      Total travel time falls by 15.00 ± 0.01 minutes (20.27%).

    Verdict: BETTER
      Total travel time falls by 19.00 ± 0.01 minutes (25.68%).

    """
  expect_report(town, proposal, "--summary", expected)
}
