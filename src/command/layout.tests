// The report's sections and tables, and the trips that have no route.
import server/scenarios { CommandResult, run_command }
import ../main { lines_of, with_proposal, with_town }
import ../samples { braess, shortcut }

test "a town's report has its tables, routes and totals" with scenarios {
  expected = """
    Roads (flow and ideal flow in trips, delay in minutes)
    Road         From   To        Flow  Load  Delay    Ideal
    NorthBridge  Home   North  4,000.0  100%  40.00  2,250.0
    NorthRing    North  Work       0.0    0%   0.00  1,750.0
    SouthRing    Home   South      0.0    0%   0.00  1,750.0
    SouthBridge  South  Work   4,000.0  100%  40.00  2,250.0
    Shortcut     North  South  4,000.0  100%   0.00    500.0

    Journeys (average minutes per trip)
    From  To    Trips   Time  Ideal
    Home  Work  4,000  80.00  64.69

    Routes
    From  To      Trips  Minutes  Roads
    Home  Work  4,000.0    80.00  NorthBridge > Shortcut > SouthBridge

    Every trip has a route.

    Totals (times in minutes)
    Trips with a route                   4,000
    Trips with no route                      0
    Total travel time        320,000.00 ± 0.08
    With ideal routing       258,750.00 ± 0.01
    Lost to selfish routing   61,250.00 ± 0.08

    """
  with_town(braess + shortcut, () => {
    expect run_command("town --routes") == CommandResult { stdout: expected }
  })
}

test "a proposal's report has before and after side by side, and ends with its verdict"
    with scenarios {
  expected = """
    Roads (flow and ideal flow in trips, delay in minutes)
                                  Flow     Flow    Load   Load   Delay  Delay    Ideal    Ideal
    Road         From   To      before    after  before  after  before  after   before    after
    NorthBridge  Home   North  2,000.0  4,000.0     50%   100%   20.00  40.00  2,000.0  2,250.0
    NorthRing    North  Work   2,000.0      0.0     50%     0%    0.00   0.00  2,000.0  1,750.0
    SouthRing    Home   South  2,000.0      0.0     50%     0%    0.00   0.00  2,000.0  1,750.0
    SouthBridge  South  Work   2,000.0  4,000.0     50%   100%   20.00  40.00  2,000.0  2,250.0
    Shortcut     North  South        -  4,000.0       -   100%       -   0.00        -    500.0

    Journeys (average minutes per trip)
                         Time   Time   Ideal  Ideal
    From  To    Trips  before  after  before  after
    Home  Work  4,000   65.00  80.00   65.00  64.69

    Every trip has a route.

    Totals (times in minutes)
                                                 before              after
    Trips with a route                            4,000              4,000
    Trips with no route                               0                  0
    Total travel time                 260,000.00 ± 0.04  320,000.00 ± 0.08
    With ideal routing                260,000.00 ± 0.01  258,750.00 ± 0.01
    Lost to selfish routing  inconclusive (0.00 ± 0.04)   61,250.00 ± 0.08

    Each added road, with the rest of the proposal in place
    Shortcut: WORSE
      Total travel time rises by 60,000.00 ± 0.11 minutes (23.08%).

    Verdict: WORSE
      Total travel time rises by 60,000.00 ± 0.11 minutes (23.08%).

    """
  with_proposal(braess, shortcut, () => {
    expect run_command("town proposal") == CommandResult { stdout: expected }
  })
}

test "an empty town has nothing to travel" with scenarios {
  with_town("", () => expect lines_of("town").has("Total travel time 0.00 ± 0.01"))
}

test "routes and stranded trips are listed for before and after" with scenarios {
  town = braess + "trips Home -> Farm 7\ntrips North -> Work 5"
  with_proposal(town, "road Lane Home -> Farm minutes 3 capacity 900\nclose NorthRing", () => {
    lines = lines_of("town proposal --summary --routes")
    start = lines.find("Routes after the change") else panic("no routes are listed")
    expect lines[0] == "Routes before the change"
    expect lines[start + 2..start + 10] == [
      "Home Work 4,000.0 85.00 SouthRing > SouthBridge",
      "Home Farm 7.0 3.00 Lane",
      "",
      "Trips with no possible route",
      "Trips Trips",
      "From To before after",
      "Home Farm 7 0",
      "North Work 0 5",
    ]
  })
}

test "trips with no route are listed with their exact count, even in a summary" with scenarios {
  town = """
    road High A -> B minutes 1 capacity 10
    road Low B -> C minutes 1 capacity 10
    road Ford A -> D minutes 1 capacity 10
    ban High onto Low at B
    close Ford
    trips A -> B 10
    trips A -> A 4
    trips A -> C 1
    trips B -> A 9007199254740993
    trips A -> D 20
    trips A -> Nowhere 300
    """
  with_town(town, () => {
    expect lines_of("town --summary")[..11] == [
      "Trips with no possible route",
      "From To Trips",
      "A C 1",
      "A D 20",
      "A Nowhere 300",
      "B A 9,007,199,254,740,993",
      "",
      "Totals (times in minutes)",
      "Trips with a route 14",
      "Trips with no route 9,007,199,254,741,314",
      "Total travel time 11.50 ± 0.01",
    ]
    expect lines_of("town").has("Ford A D closed - - -")
    expect lines_of("town").has("A C 1 no route no route")
    expect lines_of("town --routes").has("A A 4.0 0.00 -")
  })
}
