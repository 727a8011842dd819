// The journeys that --worse lists and counts.
import server/scenarios { run_command }
import ../main { expect_report, with_proposal }
import ../samples { braess }

test "a road that helps overall makes some journeys worse" with scenarios {
  town = """
    road Ring Hill -> Quay minutes 20 capacity 10 delay 0
    road High Market -> Quay minutes 2 capacity 10 delay 1 power 1
    road Lane Mill -> Market minutes 1 capacity 10 delay 0
    trips Hill -> Quay 10
    trips Market -> Quay 4
    trips Mill -> Quay 6
    """
  proposal = """
    road Link Hill -> Market minutes 3 capacity 10 delay 0
    """
  expected = """
    Roads (flow and ideal flow in trips, delay in minutes)
                            Flow   Flow    Load   Load   Delay  Delay   Ideal  Ideal
    Road  From    To      before  after  before  after  before  after  before  after
    Ring  Hill    Quay      10.0    0.0    100%     0%    0.00   0.00    10.0    0.0
    High  Market  Quay      10.0   20.0    100%   200%    1.00   2.00    10.0   20.0
    Lane  Mill    Market     6.0    6.0     60%    60%    0.00   0.00     6.0    6.0
    Link  Hill    Market       -   10.0       -   100%       -   0.00       -   10.0

    Journeys (average minutes per trip)
                           Time   Time   Ideal  Ideal
    From    To    Trips  before  after  before  after
    Hill    Quay     10   20.00   7.00   20.00   7.00
    Market  Quay      4    3.00   4.00    3.00   4.00
    Mill    Quay      6    4.00   5.00    4.00   5.00

    Every trip has a route.

    Totals (times in minutes)
                                                 before                       after
    Trips with a route                               20                          20
    Trips with no route                               0                           0
    Total travel time                     236.00 ± 0.01               116.00 ± 0.01
    With ideal routing                    236.00 ± 0.01               116.00 ± 0.01
    Lost to selfish routing  inconclusive (0.00 ± 0.01)  inconclusive (0.00 ± 0.01)

    Each added road, with the rest of the proposal in place
    Link: BETTER
      Total travel time falls by 120.00 ± 0.01 minutes (50.85%).

    Journeys made worse (times in minutes)
    From    To    Trips  Before  After  Extra
    Mill    Quay      6    4.00   5.00   6.00
    Market  Quay      4    3.00   4.00   4.00
    In all: 2 journeys, 10 trips.

    Verdict: BETTER
      Total travel time falls by 120.00 ± 0.01 minutes (50.85%).

    """
  expect_report(town, proposal, "--worse 5", expected)
}

test "lost routes come before slower journeys, and the rows that are left out still count"
    with scenarios {
  town = """
    road North Mill -> Hill minutes 2 capacity 10 delay 0
    road East Mill -> Quay minutes 3 capacity 10 delay 0
    road West Mill -> Farm minutes 4 capacity 10 delay 0
    road Ford Mill -> Island minutes 5 capacity 10 delay 0
    road Track Island -> Point minutes 1 capacity 10 delay 0
    trips Mill -> Quay 2
    trips Mill -> Hill 8
    trips Mill -> Farm 1200
    trips Mill -> Island 1
    trips Mill -> Point 3
    """
  proposal = """
    change North minutes 4
    change East minutes 11
    change West minutes 5
    close Ford
    """
  expected = """
    Trips with no possible route
                   Trips  Trips
    From  To      before  after
    Mill  Island       0      1
    Mill  Point        0      3

    Totals (times in minutes)
                                                 before                       after
    Trips with a route                            1,214                       1,210
    Trips with no route                               0                           4
    Total travel time                   4,845.00 ± 0.01             6,054.00 ± 0.01
    With ideal routing                  4,845.00 ± 0.01             6,054.00 ± 0.01
    Lost to selfish routing  inconclusive (0.00 ± 0.01)  inconclusive (0.00 ± 0.01)

    Journeys made worse (times in minutes)
    From  To      Trips  Before     After     Extra
    Mill  Point       3    6.00  no route         -
    Mill  Island      1    5.00  no route         -
    Mill  Farm    1,200    4.00      5.00  1,200.00
    Mill  Quay        2    3.00     11.00     16.00
    Mill  Hill        8    2.00      4.00     16.00
    In all: 5 journeys, 1,214 trips.

    Verdict: CUTS OFF 4 trips that had a route
      For the 1,210 trips with a route either way:
      Total travel time rises by 1,232.00 ± 0.01 minutes (25.55%).

    """
  expect_report(town, proposal, "--summary --worse 10", expected)

  last_rows = """
    Mill  Quay        2    3.00     11.00     16.00
    Mill  Hill        8    2.00      4.00     16.00

    """
  expect_report(town, proposal, "--summary --worse 3", expected.replace(last_rows, ""))
}

test "one journey of one trip is worse, and those with no route today aren't" with scenarios {
  town = """
    road High Mill -> Market minutes 2 capacity 10 delay 0
    road Lane Market -> Quay minutes 3 capacity 10 delay 0
    trips Mill -> Quay 1
    trips Farm -> Quay 5
    trips Island -> Quay 7
    """
  proposal = """
    road Track Farm -> Market minutes 4 capacity 10 delay 0
    junction Market minutes 1 capacity 6 delay 1 power 1
    """
  expected = """
    Routes before the change
    From  To    Trips  Minutes  Roads
    Mill  Quay    1.0     5.00  High > Lane

    Routes after the change
    From  To    Trips  Minutes  Roads
    Mill  Quay    1.0     7.00  High > Lane
    Farm  Quay    5.0     9.00  Track > Lane

    Trips with no possible route
                   Trips  Trips
    From    To    before  after
    Farm    Quay       5      0
    Island  Quay       7      7

    Totals (times in minutes)
                                                 before                       after
    Trips with a route                                1                           6
    Trips with no route                              12                           7
    Total travel time                       5.00 ± 0.01                52.00 ± 0.01
    With ideal routing                      5.00 ± 0.01                52.00 ± 0.01
    Lost to selfish routing  inconclusive (0.00 ± 0.01)  inconclusive (0.00 ± 0.01)

    Each added road, with the rest of the proposal in place
    Track: CONNECTS 5 trips that would have no route without it, but WORSE for the rest
      For the 1 trip with a route either way:
      Total travel time rises by 0.83 ± 0.01 minutes (13.51%).

    Each added road alone, in today's town
    Track: CONNECTS 5 trips that had no route, but WORSE for the rest
      For the 1 trip with a route either way:
      Total travel time rises by 2.00 ± 0.01 minutes (40.00%).

    Journeys made worse (times in minutes)
    From  To    Trips  Before  After  Extra
    Mill  Quay      1    5.00   7.00   2.00
    In all: 1 journey, 1 trip.

    Verdict: CONNECTS 5 trips that had no route, but WORSE for the rest
      For the 1 trip with a route either way:
      Total travel time rises by 2.00 ± 0.01 minutes (40.00%).

    """
  expect_report(town, proposal, "--summary --routes --worse 1", expected)
}

test "--worse says so if no journey is worse" with scenarios {
  town = """
    road High Mill -> Market minutes 5 capacity 10 delay 0
    trips Mill -> Market 4
    """
  proposal = """
    change High minutes 3
    """
  expected = """
    Every trip has a route.

    Totals (times in minutes)
                                                 before                       after
    Trips with a route                                4                           4
    Trips with no route                               0                           0
    Total travel time                      20.00 ± 0.01                12.00 ± 0.01
    With ideal routing                     20.00 ± 0.01                12.00 ± 0.01
    Lost to selfish routing  inconclusive (0.00 ± 0.01)  inconclusive (0.00 ± 0.01)

    No journey was found to be worse.

    Verdict: BETTER
      Total travel time falls by 8.00 ± 0.01 minutes (40.00%).

    """
  expect_report(town, proposal, "--summary --worse 5", expected)
}

test "a rise that's within the error is counted as inconclusive" with scenarios {
  town = braess + "road Lane Farm -> Mill minutes 5 capacity 9\ntrips Farm -> Mill 3"
  (closure, line_above) =
    each(("", "No journey was found to be worse."), ("close Lane", "In all: 1 journey, 3 trips."))
  options = each("--worse 1", "--worse 9 --summary")
  with_proposal(town, "change NorthRing minutes 46\nchange SouthRing minutes 46\n{closure}", () => {
    report = run_command("town proposal --tolerance 0.5 {options}").stdout
    expect report.contains("\n{line_above}\nInconclusive rises: 1 journey, 4,000 trips.\n\nVerdict")
  })
}

test "--worse needs a proposal, and a whole number from 1" with scenarios {
  town = "road High Mill -> Market minutes 5 capacity 10 delay 0\ntrips Mill -> Market 4\n"
  with_proposal(town, "change High minutes 3\n", () => {
    for arguments in [
      "town --worse 5",
      "missing --worse 5",
      "town proposal --worse 0",
      "town proposal --worse -1",
      "town proposal --worse 1.5",
      "town proposal --worse all",
      "town proposal --worse",
    ] {
      result = run_command(arguments)
      expect result.exit_code == 2 and result.stdout == ""
      expect result.stderr.lines()[0].contains("--worse")
    }
  })
}
