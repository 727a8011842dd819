// These tests run the real main on a simulated machine.
import server/scenarios { CommandResult, run_command, start_command }
import ./samples { braess, braess_with, shortcut }

fn with_town(town: Str, scene: fn()) {
  scenarios.run(main, autostart: false, files: [("town", town)], scene)
}

fn with_proposal(town: Str, proposal: Str, scene: fn()) {
  scenarios.run(main, autostart: false, files: [("town", town), ("proposal", proposal)], scene)
}

// The result of a successful run, with each run of spaces made into one.
fn lines_of(arguments: Str) -> List<Text> {
  result = run_command(arguments)
  expect result.exit_code == 0 and result.stderr == ""
  result.stdout.lines().map(line => line.words().list().join(" "))
}

test "a town's report has its tables, routes and totals" with scenarios {
  expected = """
    Roads (flow and ideal flow in trips, delay in minutes)
    Road         From   To        Flow  Load  Delay    Ideal
    NorthBridge  Home   North  4,000.0  100%  40.00  2,250.0
    NorthRing    North  Work       0.0    0%   0.00  1,750.0
    SouthRing    Home   South      0.0    0%   0.00  1,750.0
    SouthBridge  South  Work   4,000.0  100%  40.00  2,250.0
    Shortcut     North  South  4,000.0  100%   0.00    500.0

    Journeys (average minutes per trip)
    From  To    Trips   Time  Ideal
    Home  Work  4,000  80.00  64.69

    Routes
    From  To      Trips  Minutes  Roads
    Home  Work  4,000.0    80.00  NorthBridge > Shortcut > SouthBridge

    Every trip has a route.

    Totals (times in minutes)
    Trips with a route                   4,000
    Trips with no route                      0
    Total travel time        320,000.00 ± 0.08
    With ideal routing       258,750.00 ± 0.01
    Lost to selfish routing   61,250.00 ± 0.08

    """
  with_town(braess + shortcut, () => {
    expect run_command("town --routes") == CommandResult { stdout: expected }
  })
}

test "a proposal's report has before and after side by side, and ends with its verdict"
    with scenarios {
  expected = """
    Roads (flow and ideal flow in trips, delay in minutes)
                                  Flow     Flow    Load   Load   Delay  Delay    Ideal    Ideal
    Road         From   To      before    after  before  after  before  after   before    after
    NorthBridge  Home   North  2,000.0  4,000.0     50%   100%   20.00  40.00  2,000.0  2,250.0
    NorthRing    North  Work   2,000.0      0.0     50%     0%    0.00   0.00  2,000.0  1,750.0
    SouthRing    Home   South  2,000.0      0.0     50%     0%    0.00   0.00  2,000.0  1,750.0
    SouthBridge  South  Work   2,000.0  4,000.0     50%   100%   20.00  40.00  2,000.0  2,250.0
    Shortcut     North  South        -  4,000.0       -   100%       -   0.00        -    500.0

    Journeys (average minutes per trip)
                         Time   Time   Ideal  Ideal
    From  To    Trips  before  after  before  after
    Home  Work  4,000   65.00  80.00   65.00  64.69

    Every trip has a route.

    Totals (times in minutes)
                                                 before              after
    Trips with a route                            4,000              4,000
    Trips with no route                               0                  0
    Total travel time                 260,000.00 ± 0.04  320,000.00 ± 0.08
    With ideal routing                260,000.00 ± 0.01  258,750.00 ± 0.01
    Lost to selfish routing  inconclusive (0.00 ± 0.04)   61,250.00 ± 0.08

    Each added road, with the rest of the proposal in place
    Shortcut: WORSE
      Total travel time rises by 60,000.00 ± 0.11 minutes (23.08%).

    Verdict: WORSE
      Total travel time rises by 60,000.00 ± 0.11 minutes (23.08%).

    """
  with_proposal(braess, shortcut, () => {
    expect run_command("town proposal") == CommandResult { stdout: expected }
  })
}

test "routes and stranded trips are listed for before and after" with scenarios {
  town = braess + "trips Home -> Farm 7\ntrips North -> Work 5"
  with_proposal(town, "road Lane Home -> Farm minutes 3 capacity 900\nclose NorthRing", () => {
    lines = lines_of("town proposal --summary --routes")
    start = lines.find("Routes after the change") else panic("no routes are listed")
    expect lines[0] == "Routes before the change"
    expect lines[start + 2..start + 10] == [
      "Home Work 4,000.0 85.00 SouthRing > SouthBridge",
      "Home Farm 7.0 3.00 Lane",
      "",
      "Trips with no possible route",
      "Trips Trips",
      "From To before after",
      "Home Farm 7 0",
      "North Work 0 5",
    ]
  })
}

fn expect_ending(town: Str, proposal: Str, ending: [Text]) {
  with_proposal(town, proposal, () => {
    expect lines_of("town proposal").last_items(ending.size) == ending
  })
}

test "a change that saves time is BETTER" with scenarios {
  expect_ending(braess + shortcut, "close Shortcut", [
    "Verdict: BETTER",
    "Total travel time falls by 60,000.00 ± 0.11 minutes (18.75%).",
  ])
}

test "a change that's smaller than the error is INCONCLUSIVE" with scenarios {
  expect_ending(braess, "change NorthRing minutes 44.99999", [
    "Verdict: INCONCLUSIVE",
    "The change of -0.02 ± 0.07 minutes is within the solver's error: inconclusive.",
  ])
}

test "a rise from next to nothing has no percentage" with scenarios {
  town = "road R A -> B minutes 1e-320 capacity 1 delay 0\ntrips A -> B 5"
  expect_ending(town, "change R minutes 100", ["Total travel time rises by 500.00 ± 0.01 minutes."])
}

test "a change that cuts everyone off has no times to compare" with scenarios {
  expect_ending(braess, "close NorthRing\nclose SouthRing", [
    "Verdict: CUTS OFF 4,000 trips that had a route",
  ])
}

test "a change that cuts some trips off and connects others gives both counts" with scenarios {
  town = braess + shortcut + "trips North -> South 1\ntrips Farm -> Home 2"
  expect_ending(town, "close Shortcut\nroad Lane Farm -> Home minutes 1 capacity 9", [
    "Verdict: CUTS OFF 1 trip that had a route",
    "It connects 2 trips that had none.",
    "For the 4,000 trips with a route either way:",
    "Total travel time falls by 60,000.00 ± 0.11 minutes (18.75%).",
  ])
}

test "a change that connects trips, and leaves the others alone, only CONNECTS" with scenarios {
  expect_ending(braess + "trips Farm -> Home 2", "road Lane Farm -> Home minutes 1 capacity 9", [
    "Verdict: CONNECTS 2 trips that had no route",
    "For the 4,000 trips with a route either way:",
    "The change of 0.00 ± 0.07 minutes is within the solver's error: inconclusive.",
  ])
}

test "a change that connects trips, and slows the others, is WORSE for the rest" with scenarios {
  expect_ending(braess + "trips North -> South 1", shortcut, [
    "Shortcut: CONNECTS 1 trip that would have no route without it, but WORSE for the rest",
    "For the 4,000 trips with a route either way:",
    "Total travel time rises by 60,000.00 ± 0.11 minutes (23.08%).",
    "",
    "Verdict: CONNECTS 1 trip that had no route, but WORSE for the rest",
    "For the 4,000 trips with a route either way:",
    "Total travel time rises by 60,000.00 ± 0.11 minutes (23.08%).",
  ])
}

test "a harmful road is flagged inside a proposal that helps" with scenarios {
  town = braess + "road Slow A -> B minutes 60 capacity 1 delay 0\ntrips A -> B 4000"
  expect_ending(town, shortcut + "road Fast A -> B minutes 10 capacity 1 delay 0", [
    "Each added road, with the rest of the proposal in place",
    "Shortcut: WORSE",
    "Total travel time rises by 60,000.00 ± 0.12 minutes (20.00%).",
    "Fast: BETTER",
    "Total travel time falls by 200,000.00 ± 0.18 minutes (35.71%).",
    "",
    "Each added road alone, in today's town",
    "Shortcut: WORSE",
    "Total travel time rises by 60,000.00 ± 0.15 minutes (12.00%).",
    "Fast: BETTER",
    "Total travel time falls by 200,000.00 ± 0.09 minutes (40.00%).",
    "",
    "Verdict: BETTER",
    "Total travel time falls by 140,000.00 ± 0.13 minutes (28.00%).",
  ])
}

fn expect_report(town: Str, proposal: Str, options: Str, expected: Str) {
  with_proposal(town, proposal, () => {
    expect run_command("town proposal {options}") == CommandResult { stdout: expected }
  })
}

test "two harmful roads that hide each other are flagged alone" with scenarios {
  town = braess_with(40) + """
    road Lane Farm -> Dairy minutes 100 capacity 100 delay 0
    trips Farm -> Dairy 10
    """
  proposal = """
    road Cut1 North -> South minutes 0 capacity 100 delay 0
    road Cut2 North -> South minutes 0 capacity 100 delay 0
    road Bypass Farm -> Dairy minutes 10 capacity 100 delay 0
    """
  expected = """
    Every trip has a route.

    Totals (times in minutes)
                                                 before            after
    Trips with a route                               50               50
    Trips with no route                               0                0
    Total travel time                   3,600.00 ± 0.01  3,300.00 ± 0.01
    With ideal routing                  3,600.00 ± 0.01  2,687.50 ± 0.01
    Lost to selfish routing  inconclusive (0.00 ± 0.01)    612.50 ± 0.01

    Each added road, with the rest of the proposal in place
    Cut1: INCONCLUSIVE
      The change of 0.00 ± 0.01 minutes is within the solver's error: inconclusive.
    Cut2: INCONCLUSIVE
      The change of 0.00 ± 0.01 minutes is within the solver's error: inconclusive.
    Bypass: BETTER
      Total travel time falls by 900.00 ± 0.01 minutes (21.43%).

    Each added road alone, in today's town
    Cut1: WORSE
      Total travel time rises by 600.00 ± 0.01 minutes (16.67%).
    Cut2: WORSE
      Total travel time rises by 600.00 ± 0.01 minutes (16.67%).
    Bypass: BETTER
      Total travel time falls by 900.00 ± 0.01 minutes (25.00%).

    Verdict: BETTER
      Total travel time falls by 300.00 ± 0.01 minutes (8.33%).

    """
  expect_report(town, proposal, "--summary", expected)
}

test "a road that's judged alone keeps the proposal's bans onto it" with scenarios {
  town = braess_with(40)
  proposal = """
    road Cut1 North -> South minutes 0 capacity 100 delay 0
    road Cut2 North -> South minutes 0 capacity 100 delay 0
    ban NorthBridge onto Cut1 at North
    """
  expected = """
    Every trip has a route.

    Totals (times in minutes)
                                                 before            after
    Trips with a route                               40               40
    Trips with no route                               0                0
    Total travel time                   2,600.00 ± 0.01  3,200.00 ± 0.01
    With ideal routing                  2,600.00 ± 0.01  2,587.50 ± 0.01
    Lost to selfish routing  inconclusive (0.00 ± 0.01)    612.50 ± 0.01

    Each added road, with the rest of the proposal in place
    Cut1: INCONCLUSIVE
      The change of 0.00 ± 0.01 minutes is within the solver's error: inconclusive.
    Cut2: WORSE
      Total travel time rises by 600.00 ± 0.01 minutes (23.08%).

    Each added road alone, in today's town
    Cut1: INCONCLUSIVE
      The change of 0.00 ± 0.01 minutes is within the solver's error: inconclusive.
    Cut2: WORSE
      Total travel time rises by 600.00 ± 0.01 minutes (23.08%).

    Verdict: WORSE
      Total travel time rises by 600.00 ± 0.01 minutes (23.08%).

    """
  expect_report(town, proposal, "--summary", expected)
}

test "a direction that's reopened alone has the proposal's settings and turns" with scenarios {
  town = """
    road Drive H -> A minutes 1 capacity 100 delay 0
    road Main A <-> B minutes 20 capacity 100 delay 0
    road Ford A <-> B minutes 12 capacity 100 delay 0
    close Ford from A
    ban Drive onto Ford at A
    trips H -> B 100
    trips B -> A 10
    """
  proposal = """
    open Ford
    change Ford minutes 5
    allow Drive onto Ford at A
    change Main minutes 15
    """
  expected = """
    Every trip has a route.

    Totals (times in minutes)
                                                 before                       after
    Trips with a route                              110                         110
    Trips with no route                               0                           0
    Total travel time                   2,220.00 ± 0.01               650.00 ± 0.01
    With ideal routing                  2,220.00 ± 0.01               650.00 ± 0.01
    Lost to selfish routing  inconclusive (0.00 ± 0.01)  inconclusive (0.00 ± 0.01)

    Each added road, with the rest of the proposal in place
    Ford: BETTER
      Total travel time falls by 1,000.00 ± 0.01 minutes (60.61%).

    Each added road alone, in today's town
    Ford: BETTER
      Total travel time falls by 1,500.00 ± 0.01 minutes (67.57%).

    Verdict: BETTER
      Total travel time falls by 1,570.00 ± 0.01 minutes (70.72%).

    """
  expect_report(town, proposal, "--summary", expected)
}

test "a road isn't judged alone as well if it's the whole proposal" with scenarios {
  town = braess + """
    road Lane Work <-> Farm minutes 1 capacity 9
    road Track Farm <-> Wood minutes 1 capacity 9
    ban Lane onto Lane at Farm
    ban Lane onto Track at Farm
    close Track from Farm
    junction Work minutes 3 capacity 9
    """
  (proposal, is_judged_alone) = each(
    ("close Lane", false),
    ("open Track", false),
    ("open Track\nchange Track from Farm minutes 2\nallow Lane onto Track at Farm", false),
    ("{shortcut}ban NorthBridge onto Shortcut at North", false),
    ("{shortcut.replace("->", "<->")}close Shortcut from South", false),
    ("{shortcut}road Spare Work -> Home minutes 1 capacity 9\nclose Spare", false),
    ("{shortcut}allow Lane onto Lane at Farm\nban Lane onto Lane at Farm", false),
    ("road Spur Work <-> End minutes 1 capacity 9\nban through at End", false),
    ("{shortcut}ban through at Home", false),  // No road leads there, so it has no turns.
    ("{shortcut}allow u-turns\nban Lane onto Lane at Farm", false),
    ("{shortcut.replace("->", "<->")}ban u-turns at North", false),
    ("{shortcut}junction Work minutes 1 capacity 1\njunction Work minutes 3 capacity 9", false),
    ("open Track\njunction Work minutes 3 capacity 9 delay 0.45 power 4", false),
    ("{shortcut}junction Work minutes 3 capacity 10", true),
    ("{shortcut}junction North minutes 0 capacity 9", true),
    ("{shortcut}ban u-turns", true),
    ("{shortcut}ban through at North", true),
    ("open Track\nchange Track minutes 2", true),
    ("{shortcut}close Lane", true),
    ("{shortcut}open Track", true),
    ("{shortcut}allow Lane onto Lane at Farm", true),
    ("{shortcut}ban Lane onto Lane at Work", true),
  )
  with_proposal(town, proposal, () => {
    expect lines_of("town proposal").has("Each added road alone, in today's town")
      == is_judged_alone
  })
}

test "a delay that's changed and put back isn't a change" with scenarios {
  town = """
    road Old A <-> B minutes 10 capacity 100
    trips A -> B 100
    """
  proposal = """
    road New A -> B minutes 5 capacity 100
    change Old delay 5
    change Old delay 1.5
    """
  expected = """
    Every trip has a route.

    Totals (times in minutes)
                                                 before                       after
    Trips with a route                              100                         100
    Trips with no route                               0                           0
    Total travel time                   1,150.00 ± 0.01               575.00 ± 0.01
    With ideal routing                  1,150.00 ± 0.01               575.00 ± 0.01
    Lost to selfish routing  inconclusive (0.00 ± 0.01)  inconclusive (0.00 ± 0.01)

    Each added road, with the rest of the proposal in place
    New: BETTER
      Total travel time falls by 575.00 ± 0.01 minutes (50.00%).

    Verdict: BETTER
      Total travel time falls by 575.00 ± 0.01 minutes (50.00%).

    """
  expect_report(town, proposal, "--summary", expected)
}

test "a road that replaces a closed one isn't said to connect trips that had no route"
    with scenarios {
  town = """
    road Old A <-> B minutes 3 capacity 100 delay 0
    trips A -> B 100
    """
  proposal = """
    close Old
    road New A <-> B minutes 9 capacity 100 delay 0
    """
  expected = """
    Every trip has a route.

    Totals (times in minutes)
                                                 before                       after
    Trips with a route                              100                         100
    Trips with no route                               0                           0
    Total travel time                     300.00 ± 0.01               900.00 ± 0.01
    With ideal routing                    300.00 ± 0.01               900.00 ± 0.01
    Lost to selfish routing  inconclusive (0.00 ± 0.01)  inconclusive (0.00 ± 0.01)

    Each added road, with the rest of the proposal in place
    New: CONNECTS 100 trips that would have no route without it

    Each added road alone, in today's town
    New: INCONCLUSIVE
      The change of 0.00 ± 0.01 minutes is within the solver's error: inconclusive.

    Verdict: WORSE
      Total travel time rises by 600.00 ± 0.01 minutes (200.00%).

    """
  expect_report(town, proposal, "--summary", expected)
}

test "a road that connects trips has the right words in each section" with scenarios {
  town = """
    road Old A -> B minutes 20 capacity 100 delay 0
    trips A -> B 100
    trips Island -> B 1
    """
  proposal = """
    road West A -> Mid minutes 4 capacity 100 delay 0
    road East Mid -> B minutes 4 capacity 100 delay 0
    road Causeway Island -> B minutes 5 capacity 100 delay 0
    """
  expected = """
    Trips with no possible route
                 Trips  Trips
    From    To  before  after
    Island  B        1      0

    Totals (times in minutes)
                                                 before                       after
    Trips with a route                              100                         101
    Trips with no route                               1                           0
    Total travel time                   2,000.00 ± 0.01               805.00 ± 0.01
    With ideal routing                  2,000.00 ± 0.01               805.00 ± 0.01
    Lost to selfish routing  inconclusive (0.00 ± 0.01)  inconclusive (0.00 ± 0.01)

    Each added road, with the rest of the proposal in place
    West: BETTER
      Total travel time falls by 1,200.00 ± 0.01 minutes (59.85%).
    East: BETTER
      Total travel time falls by 1,200.00 ± 0.01 minutes (59.85%).
    Causeway: CONNECTS 1 trip that would have no route without it
      For the 100 trips with a route either way:
      The change of 0.00 ± 0.01 minutes is within the solver's error: inconclusive.
    West + East: BETTER
      Total travel time falls by 1,200.00 ± 0.01 minutes (59.85%).

    Each added road alone, in today's town
    West: INCONCLUSIVE
      The change of 0.00 ± 0.01 minutes is within the solver's error: inconclusive.
    East: INCONCLUSIVE
      The change of 0.00 ± 0.01 minutes is within the solver's error: inconclusive.
    Causeway: CONNECTS 1 trip that had no route
      For the 100 trips with a route either way:
      The change of 0.00 ± 0.01 minutes is within the solver's error: inconclusive.
    West + East: BETTER
      Total travel time falls by 1,200.00 ± 0.01 minutes (60.00%).

    Verdict: CONNECTS 1 trip that had no route
      For the 100 trips with a route either way:
      Total travel time falls by 1,200.00 ± 0.01 minutes (60.00%).

    """
  expect_report(town, proposal, "--summary", expected)
}

test "two harmful bypasses that are each written in two parts are flagged alone" with scenarios {
  town = braess_with(4) + """
    road Far X -> Y minutes 30 capacity 10 delay 0
    trips X -> Y 4
    """
  proposal = """
    road Cut1a North -> M1 minutes 0 capacity 10 delay 0
    road Cut1b M1 -> South minutes 0 capacity 10 delay 0
    road Cut2a North -> M2 minutes 0 capacity 10 delay 0
    road Cut2b M2 -> South minutes 0 capacity 10 delay 0
    change Far minutes 10
    """
  expected = """
    Every trip has a route.

    Totals (times in minutes)
                                                 before          after
    Trips with a route                                8              8
    Trips with no route                               0              0
    Total travel time                     380.00 ± 0.01  360.00 ± 0.01
    With ideal routing                    380.00 ± 0.01  298.75 ± 0.01
    Lost to selfish routing  inconclusive (0.00 ± 0.01)   61.25 ± 0.01

    Each added road, with the rest of the proposal in place
    Cut1a: INCONCLUSIVE
      The change of 0.00 ± 0.01 minutes is within the solver's error: inconclusive.
    Cut1b: INCONCLUSIVE
      The change of 0.00 ± 0.01 minutes is within the solver's error: inconclusive.
    Cut2a: INCONCLUSIVE
      The change of 0.00 ± 0.01 minutes is within the solver's error: inconclusive.
    Cut2b: INCONCLUSIVE
      The change of 0.00 ± 0.01 minutes is within the solver's error: inconclusive.
    Cut1a + Cut1b: INCONCLUSIVE
      The change of 0.00 ± 0.01 minutes is within the solver's error: inconclusive.
    Cut2a + Cut2b: INCONCLUSIVE
      The change of 0.00 ± 0.01 minutes is within the solver's error: inconclusive.

    Each added road alone, in today's town
    Cut1a: INCONCLUSIVE
      The change of 0.00 ± 0.01 minutes is within the solver's error: inconclusive.
    Cut1b: INCONCLUSIVE
      The change of 0.00 ± 0.01 minutes is within the solver's error: inconclusive.
    Cut2a: INCONCLUSIVE
      The change of 0.00 ± 0.01 minutes is within the solver's error: inconclusive.
    Cut2b: INCONCLUSIVE
      The change of 0.00 ± 0.01 minutes is within the solver's error: inconclusive.
    Cut1a + Cut1b: WORSE
      Total travel time rises by 60.00 ± 0.01 minutes (15.79%).
    Cut2a + Cut2b: WORSE
      Total travel time rises by 60.00 ± 0.01 minutes (15.79%).

    Verdict: BETTER
      Total travel time falls by 20.00 ± 0.01 minutes (5.26%).

    """
  expect_report(town, proposal, "--summary", expected)
}

test "a chain is named in the table's order, and has the junctions at every road's ends"
    with scenarios {
  town = """
    road Old A -> B minutes 20 capacity 10 delay 0
    road Lane C -> D minutes 9 capacity 10 delay 0
    trips A -> B 4
    trips C -> D 2
    """
  proposal = """
    road West A -> M minutes 2 capacity 10 delay 0
    road Spur C -> D minutes 6 capacity 10 delay 0
    road East N -> B minutes 3 capacity 10 delay 0
    road Middle M -> N minutes 4 capacity 10 delay 0
    junction N minutes 1 capacity 10 delay 0
    """
  expected = """
    Roads (flow and ideal flow in trips, delay in minutes)
                        Flow   Flow    Load   Load   Delay  Delay   Ideal  Ideal
    Road    From  To  before  after  before  after  before  after  before  after
    Old     A     B      4.0    0.0     40%     0%    0.00   0.00     4.0    0.0
    Lane    C     D      2.0    0.0     20%     0%    0.00   0.00     2.0    0.0
    West    A     M        -    4.0       -    40%       -   0.00       -    4.0
    Spur    C     D        -    2.0       -    20%       -   0.00       -    2.0
    East    N     B        -    4.0       -    40%       -   0.00       -    4.0
    Middle  M     N        -    4.0       -    40%       -   0.00       -    4.0

    Junctions (flow and ideal flow in passes, delay in minutes)
             Flow   Flow    Load   Load   Delay  Delay   Ideal  Ideal
    Place  before  after  before  after  before  after  before  after
    N           -    4.0       -    40%       -   0.00       -    4.0

    Journeys (average minutes per trip)
                       Time   Time   Ideal  Ideal
    From  To  Trips  before  after  before  after
    A     B       4   20.00  10.00   20.00  10.00
    C     D       2    9.00   6.00    9.00   6.00

    Every trip has a route.

    Totals (times in minutes)
                                                 before                       after
    Trips with a route                                6                           6
    Trips with no route                               0                           0
    Total travel time                      98.00 ± 0.01                52.00 ± 0.01
    With ideal routing                     98.00 ± 0.01                52.00 ± 0.01
    Lost to selfish routing  inconclusive (0.00 ± 0.01)  inconclusive (0.00 ± 0.01)

    Each added road, with the rest of the proposal in place
    West: BETTER
      Total travel time falls by 40.00 ± 0.01 minutes (43.48%).
    Spur: BETTER
      Total travel time falls by 6.00 ± 0.01 minutes (10.34%).
    East: BETTER
      Total travel time falls by 40.00 ± 0.01 minutes (43.48%).
    Middle: BETTER
      Total travel time falls by 40.00 ± 0.01 minutes (43.48%).
    West + East + Middle: BETTER
      Total travel time falls by 40.00 ± 0.01 minutes (43.48%).

    Each added road alone, in today's town
    West: INCONCLUSIVE
      The change of 0.00 ± 0.01 minutes is within the solver's error: inconclusive.
    Spur: BETTER
      Total travel time falls by 6.00 ± 0.01 minutes (6.12%).
    East: INCONCLUSIVE
      The change of 0.00 ± 0.01 minutes is within the solver's error: inconclusive.
    Middle: INCONCLUSIVE
      The change of 0.00 ± 0.01 minutes is within the solver's error: inconclusive.
    West + East + Middle: BETTER
      Total travel time falls by 40.00 ± 0.01 minutes (40.82%).

    Verdict: BETTER
      Total travel time falls by 46.00 ± 0.01 minutes (46.94%).

    """
  expect_report(town, proposal, "", expected)
}

test "a reopened road is grouped at a place that only closed roads touch today" with scenarios {
  town = """
    road Old A -> B minutes 10 capacity 10 delay 0
    road Ford A -> Isle minutes 2 capacity 10 delay 0
    close Ford
    trips A -> B 4
    trips A -> Isle 3
    """
  proposal = """
    open Ford
    road Bridge Isle -> B minutes 3 capacity 10 delay 0
    """
  expected = """
    Trips with no possible route
                 Trips  Trips
    From  To    before  after
    A     Isle       3      0

    Totals (times in minutes)
                                                 before                       after
    Trips with a route                                4                           7
    Trips with no route                               3                           0
    Total travel time                      40.00 ± 0.01                26.00 ± 0.01
    With ideal routing                     40.00 ± 0.01                26.00 ± 0.01
    Lost to selfish routing  inconclusive (0.00 ± 0.01)  inconclusive (0.00 ± 0.01)

    Each added road, with the rest of the proposal in place
    Ford: CONNECTS 3 trips that would have no route without it
      For the 4 trips with a route either way:
      Total travel time falls by 20.00 ± 0.01 minutes (50.00%).
    Bridge: BETTER
      Total travel time falls by 20.00 ± 0.01 minutes (43.48%).
    Ford + Bridge: CONNECTS 3 trips that would have no route without it
      For the 4 trips with a route either way:
      Total travel time falls by 20.00 ± 0.01 minutes (50.00%).

    Each added road alone, in today's town
    Ford: CONNECTS 3 trips that had no route
      For the 4 trips with a route either way:
      The change of 0.00 ± 0.01 minutes is within the solver's error: inconclusive.
    Bridge: INCONCLUSIVE
      The change of 0.00 ± 0.01 minutes is within the solver's error: inconclusive.
    Ford + Bridge: CONNECTS 3 trips that had no route
      For the 4 trips with a route either way:
      Total travel time falls by 20.00 ± 0.01 minutes (50.00%).

    Verdict: CONNECTS 3 trips that had no route
      For the 4 trips with a route either way:
      Total travel time falls by 20.00 ± 0.01 minutes (50.00%).

    """
  expect_report(town, proposal, "--summary", expected)
}

test "roads that meet at an open road aren't grouped" with scenarios {
  town = """
    road Old A -> B minutes 10 capacity 10 delay 0
    road Track M -> Farm minutes 1 capacity 10 delay 0
    trips A -> B 4
    """
  proposal = """
    road West A -> M minutes 2 capacity 10 delay 0
    road East M -> B minutes 3 capacity 10 delay 0
    """
  expected = """
    Every trip has a route.

    Totals (times in minutes)
                                                 before                       after
    Trips with a route                                4                           4
    Trips with no route                               0                           0
    Total travel time                      40.00 ± 0.01                20.00 ± 0.01
    With ideal routing                     40.00 ± 0.01                20.00 ± 0.01
    Lost to selfish routing  inconclusive (0.00 ± 0.01)  inconclusive (0.00 ± 0.01)

    Each added road, with the rest of the proposal in place
    West: BETTER
      Total travel time falls by 20.00 ± 0.01 minutes (50.00%).
    East: BETTER
      Total travel time falls by 20.00 ± 0.01 minutes (50.00%).

    Each added road alone, in today's town
    West: INCONCLUSIVE
      The change of 0.00 ± 0.01 minutes is within the solver's error: inconclusive.
    East: INCONCLUSIVE
      The change of 0.00 ± 0.01 minutes is within the solver's error: inconclusive.

    Verdict: BETTER
      Total travel time falls by 20.00 ± 0.01 minutes (50.00%).

    """
  expect_report(town, proposal, "--summary", expected)
}

test "a group that's judged alone keeps the proposal's bans onto it" with scenarios {
  town = """
    road High Home -> A minutes 1 capacity 10 delay 0
    road Old A -> B minutes 10 capacity 10 delay 0
    trips Home -> B 4
    trips A -> B 3
    """
  proposal = """
    road West A -> M minutes 2 capacity 10 delay 0
    road East M -> B minutes 3 capacity 10 delay 0
    ban High onto West at A
    change Old minutes 9
    """
  expected = """
    Every trip has a route.

    Totals (times in minutes)
                                                 before                       after
    Trips with a route                                7                           7
    Trips with no route                               0                           0
    Total travel time                      74.00 ± 0.01                55.00 ± 0.01
    With ideal routing                     74.00 ± 0.01                55.00 ± 0.01
    Lost to selfish routing  inconclusive (0.00 ± 0.01)  inconclusive (0.00 ± 0.01)

    Each added road, with the rest of the proposal in place
    West: BETTER
      Total travel time falls by 12.00 ± 0.01 minutes (17.91%).
    East: BETTER
      Total travel time falls by 12.00 ± 0.01 minutes (17.91%).
    West + East: BETTER
      Total travel time falls by 12.00 ± 0.01 minutes (17.91%).

    Each added road alone, in today's town
    West: INCONCLUSIVE
      The change of 0.00 ± 0.01 minutes is within the solver's error: inconclusive.
    East: INCONCLUSIVE
      The change of 0.00 ± 0.01 minutes is within the solver's error: inconclusive.
    West + East: BETTER
      Total travel time falls by 15.00 ± 0.01 minutes (20.27%).

    Verdict: BETTER
      Total travel time falls by 19.00 ± 0.01 minutes (25.68%).

    """
  expect_report(town, proposal, "--summary", expected)
}

test "a ban on through traffic covers later roads, and spares trips that start or end there"
    with scenarios {
  town = """
    road Main A -> B minutes 10 capacity 100 delay 0
    road In A -> Estate minutes 1 capacity 100 delay 0
    road Out Estate -> B minutes 4 capacity 100 delay 0
    ban through at Estate
    trips A -> B 50
    trips A -> Estate 25
    trips Estate -> B 30
    """
  proposal = """
    road New Estate -> B minutes 2 capacity 100 delay 0
    allow In onto New at Estate
    """
  expected = """
    Routes before the change
    From    To      Trips  Minutes  Roads
    A       B        50.0    10.00  Main
    A       Estate   25.0     1.00  In
    Estate  B        30.0     4.00  Out

    Routes after the change
    From    To      Trips  Minutes  Roads
    A       B        50.0    10.00  Main
    A       Estate   25.0     1.00  In
    Estate  B        30.0     2.00  New

    Every trip has a route.

    Totals (times in minutes)
                                                 before                       after
    Trips with a route                              105                         105
    Trips with no route                               0                           0
    Total travel time                     645.00 ± 0.01               585.00 ± 0.01
    With ideal routing                    645.00 ± 0.01               585.00 ± 0.01
    Lost to selfish routing  inconclusive (0.00 ± 0.01)  inconclusive (0.00 ± 0.01)

    Each added road, with the rest of the proposal in place
    New: BETTER
      Total travel time falls by 60.00 ± 0.01 minutes (9.30%).

    Verdict: BETTER
      Total travel time falls by 60.00 ± 0.01 minutes (9.30%).

    """
  expect_report(town, proposal, "--summary --routes", expected)
}

test "lifting a ban on through traffic keeps the other bans, and a new one can cut trips off"
    with scenarios {
  town = """
    road One A -> P minutes 1 capacity 100 delay 0
    road Two P -> B minutes 1 capacity 100 delay 0
    road Three P -> C minutes 1 capacity 100 delay 0
    road Four A -> Q minutes 2 capacity 100 delay 0
    road Five Q -> D minutes 2 capacity 100 delay 0
    road Slow A -> B minutes 6 capacity 100 delay 0
    road Slower A -> C minutes 7 capacity 100 delay 0
    ban One onto Three at P
    ban through at P
    trips A -> B 10
    trips A -> C 20
    trips A -> D 37
    trips A -> Q 5
    """
  proposal = """
    allow through at P
    ban through at Q
    """
  expected = """
    Routes before the change
    From  To  Trips  Minutes  Roads
    A     B    10.0     6.00  Slow
    A     C    20.0     7.00  Slower
    A     D    37.0     4.00  Four > Five
    A     Q     5.0     2.00  Four

    Routes after the change
    From  To  Trips  Minutes  Roads
    A     B    10.0     2.00  One > Two
    A     C    20.0     7.00  Slower
    A     Q     5.0     2.00  Four

    Trips with no possible route
               Trips  Trips
    From  To  before  after
    A     D        0     37

    Totals (times in minutes)
                                                 before                       after
    Trips with a route                               72                          35
    Trips with no route                               0                          37
    Total travel time                     358.00 ± 0.01               170.00 ± 0.01
    With ideal routing                    358.00 ± 0.01               170.00 ± 0.01
    Lost to selfish routing  inconclusive (0.00 ± 0.01)  inconclusive (0.00 ± 0.01)

    Verdict: CUTS OFF 37 trips that had a route
      For the 35 trips with a route either way:
      Total travel time falls by 40.00 ± 0.01 minutes (19.05%).

    """
  expect_report(town, proposal, "--summary --routes", expected)
}

test "a ban at a misspelled place is a mistake" with scenarios {
  town = """
    road High Mill <-> Market minutes 4 capacity 100 delay 0
    ban through at Markte
    trips Mill -> Market 10
    """
  with_town(town, () => {
    expect run_command("town") == CommandResult {
      exit_code: 1,
      stderr: "traffic: town:2: no road touches \"Markte\" before this line\n",
    }
  })
}

test "the last line that covers a U-turn decides" with scenarios {
  town = """
    ban u-turns
    road In A -> Cross minutes 1 capacity 100 delay 0
    road Out Cross -> B minutes 1 capacity 100 delay 0
    road Near Cross <-> P minutes 1 capacity 100 delay 0
    road Mid Cross <-> Q minutes 2 capacity 100 delay 0
    road Far Cross <-> Circle minutes 3 capacity 100 delay 0
    ban In onto Out at Cross
    allow Near onto Near at P
    ban u-turns at P
    allow u-turns at Circle
    trips A -> B 40
    """
  proposal = """
    allow Mid onto Mid at Q
    """
  expected = """
    Routes before the change
    From  To  Trips  Minutes  Roads
    A     B    40.0     8.00  In > Far > Far > Out

    Routes after the change
    From  To  Trips  Minutes  Roads
    A     B    40.0     6.00  In > Mid > Mid > Out

    Every trip has a route.

    Totals (times in minutes)
                                                 before                       after
    Trips with a route                               40                          40
    Trips with no route                               0                           0
    Total travel time                     320.00 ± 0.01               240.00 ± 0.01
    With ideal routing                    320.00 ± 0.01               240.00 ± 0.01
    Lost to selfish routing  inconclusive (0.00 ± 0.01)  inconclusive (0.00 ± 0.01)

    Verdict: BETTER
      Total travel time falls by 80.00 ± 0.01 minutes (25.00%).

    """
  expect_report(town, proposal, "--summary --routes", expected)
}

test "a junction delays the trips that pass it, and not those that start or end there"
    with scenarios {
  town = """
    road West W -> Cross minutes 2 capacity 100 delay 0
    road East Cross -> E minutes 2 capacity 100 delay 0
    road North N -> Cross minutes 1 capacity 100 delay 0
    road South Cross -> S minutes 1 capacity 100 delay 0
    road Bypass W -> E minutes 8 capacity 100 delay 0
    junction Cross minutes 1 capacity 100 delay 4 power 1
    trips W -> E 100
    trips W -> Cross 10
    trips Cross -> S 5
    trips N -> S 15
    """
  expected = """
    Roads (flow and ideal flow in trips, delay in minutes)
    Road    From   To     Flow  Load  Delay  Ideal
    West    W      Cross  70.0   70%   0.00   32.5
    East    Cross  E      60.0   60%   0.00   22.5
    North   N      Cross  15.0   15%   0.00   15.0
    South   Cross  S      20.0   20%   0.00   20.0
    Bypass  W      E      40.0   40%   0.00   77.5

    Junctions (flow and ideal flow in passes, delay in minutes)
    Place  Flow  Load  Delay  Ideal
    Cross  75.0   75%   3.00   37.5

    Journeys (average minutes per trip)
    From   To     Trips  Time  Ideal
    W      E        100  8.00   7.66
    W      Cross     10  2.00   2.00
    Cross  S          5  1.00   1.00
    N      S         15  6.00   4.50

    Routes
    From   To     Trips  Minutes  Roads
    W      E       60.0     8.00  West > East
    W      E       40.0     8.00  Bypass
    W      Cross   10.0     2.00  West
    Cross  S        5.0     1.00  South
    N      S       15.0     6.00  North > South

    Every trip has a route.

    Totals (times in minutes)
    Trips with a route                 130
    Trips with no route                  0
    Total travel time        915.00 ± 0.01
    With ideal routing       858.75 ± 0.01
    Lost to selfish routing   56.25 ± 0.01

    """
  with_town(town, () => {
    expect run_command("town --routes") == CommandResult { stdout: expected }
  })
}

test "a trip that passes a junction twice counts twice, and a later line replaces its settings"
    with scenarios {
  town = """
    road In A -> Cross minutes 1 capacity 100 delay 0
    road Out Cross -> B minutes 1 capacity 100 delay 0
    road Spur Cross <-> End minutes 1 capacity 100 delay 0
    road Long A -> B minutes 9.8 capacity 100 delay 0
    ban In onto Out at Cross
    junction Cross minutes 0.5 capacity 100 delay 2 power 1
    trips A -> B 100
    """
  proposal = """
    junction End minutes 0.25 capacity 400 delay 0
    junction Cross minutes 1 capacity 200
    """
  expected = """
    Roads (flow and ideal flow in trips, delay in minutes)
                          Flow   Flow    Load   Load   Delay  Delay   Ideal  Ideal
    Road  From   To     before  after  before  after  before  after  before  after
    In    A      Cross    60.0  100.0     60%   100%    0.00   0.00    30.0  100.0
    Out   Cross  B        60.0  100.0     60%   100%    0.00   0.00    30.0  100.0
    Spur  Cross  End      60.0  100.0     60%   100%    0.00   0.00    30.0  100.0
    Spur  End    Cross    60.0  100.0     60%   100%    0.00   0.00    30.0  100.0
    Long  A      B        40.0    0.0     40%     0%    0.00   0.00    70.0    0.0

    Junctions (flow and ideal flow in passes, delay in minutes)
             Flow   Flow    Load   Load   Delay  Delay   Ideal  Ideal
    Place  before  after  before  after  before  after  before  after
    Cross   120.0  200.0    120%   100%    2.40   0.15    60.0  200.0
    End         -  100.0       -    25%       -   0.00       -  100.0

    Journeys (average minutes per trip)
                       Time   Time   Ideal  Ideal
    From  To  Trips  before  after  before  after
    A     B     100    9.80   6.55    9.08   6.55

    Routes before the change
    From  To  Trips  Minutes  Roads
    A     B    60.0     9.80  In > Spur > Spur > Out
    A     B    40.0     9.80  Long

    Routes after the change
    From  To  Trips  Minutes  Roads
    A     B   100.0     6.55  In > Spur > Spur > Out

    Every trip has a route.

    Totals (times in minutes)
                                    before                       after
    Trips with a route                 100                         100
    Trips with no route                  0                           0
    Total travel time        980.00 ± 0.01               655.00 ± 0.01
    With ideal routing       908.00 ± 0.01               655.00 ± 0.01
    Lost to selfish routing   72.00 ± 0.01  inconclusive (0.00 ± 0.01)

    Verdict: BETTER
      Total travel time falls by 325.00 ± 0.01 minutes (33.16%).

    """
  expect_report(town, proposal, "--routes", expected)
}

test "a road that's judged alone has the proposal's junctions at its ends, and today's elsewhere"
    with scenarios {
  town = """
    road West A -> Mid minutes 2 capacity 100 delay 0
    road East Mid -> Gate minutes 2 capacity 100 delay 0
    road Exit Gate -> B minutes 1 capacity 100 delay 0
    road Lane Farm -> Mid minutes 6 capacity 100 delay 0
    junction Gate minutes 3 capacity 100 delay 0
    trips A -> B 100
    trips Farm -> Mid 10
    """
  proposal = """
    road New Farm -> Mid minutes 2 capacity 100 delay 0
    junction Mid minutes 0.5 capacity 200 delay 1 power 1
    junction Gate minutes 1 capacity 100 delay 0
    """
  expected = """
    Every trip has a route.

    Totals (times in minutes)
                                                 before                       after
    Trips with a route                              110                         110
    Trips with no route                               0                           0
    Total travel time                     860.00 ± 0.01               720.00 ± 0.01
    With ideal routing                    860.00 ± 0.01               720.00 ± 0.01
    Lost to selfish routing  inconclusive (0.00 ± 0.01)  inconclusive (0.00 ± 0.01)

    Each added road, with the rest of the proposal in place
    New: BETTER
      Total travel time falls by 40.00 ± 0.01 minutes (5.26%).

    Each added road alone, in today's town
    New: WORSE
      Total travel time rises by 60.00 ± 0.01 minutes (6.98%).

    Verdict: BETTER
      Total travel time falls by 140.00 ± 0.01 minutes (16.28%).

    """
  expect_report(town, proposal, "--summary", expected)
}

test "a road with a new junction is more than one road, so it's judged alone too" with scenarios {
  town = """
    road West A -> Mid minutes 2 capacity 100 delay 0
    road East Mid -> Gate minutes 2 capacity 100 delay 0
    road Exit Gate -> B minutes 1 capacity 100 delay 0
    road Lane Farm -> Mid minutes 6 capacity 100 delay 0
    junction Gate minutes 3 capacity 100 delay 0
    trips A -> B 100
    trips Farm -> Mid 10
    """
  proposal = """
    road New Farm -> Mid minutes 2 capacity 100 delay 0
    junction Mid minutes 0.5 capacity 200 delay 1 power 1
    """
  expected = """
    Every trip has a route.

    Totals (times in minutes)
                                                 before                       after
    Trips with a route                              110                         110
    Trips with no route                               0                           0
    Total travel time                     860.00 ± 0.01               920.00 ± 0.01
    With ideal routing                    860.00 ± 0.01               920.00 ± 0.01
    Lost to selfish routing  inconclusive (0.00 ± 0.01)  inconclusive (0.00 ± 0.01)

    Each added road, with the rest of the proposal in place
    New: BETTER
      Total travel time falls by 40.00 ± 0.01 minutes (4.17%).

    Each added road alone, in today's town
    New: WORSE
      Total travel time rises by 60.00 ± 0.01 minutes (6.98%).

    Verdict: WORSE
      Total travel time rises by 60.00 ± 0.01 minutes (6.98%).

    """
  expect_report(town, proposal, "--summary", expected)
}

test "a road that helps overall makes some journeys worse" with scenarios {
  town = """
    road Ring Hill -> Quay minutes 20 capacity 10 delay 0
    road High Market -> Quay minutes 2 capacity 10 delay 1 power 1
    road Lane Mill -> Market minutes 1 capacity 10 delay 0
    trips Hill -> Quay 10
    trips Market -> Quay 4
    trips Mill -> Quay 6
    """
  proposal = """
    road Link Hill -> Market minutes 3 capacity 10 delay 0
    """
  expected = """
    Roads (flow and ideal flow in trips, delay in minutes)
                            Flow   Flow    Load   Load   Delay  Delay   Ideal  Ideal
    Road  From    To      before  after  before  after  before  after  before  after
    Ring  Hill    Quay      10.0    0.0    100%     0%    0.00   0.00    10.0    0.0
    High  Market  Quay      10.0   20.0    100%   200%    1.00   2.00    10.0   20.0
    Lane  Mill    Market     6.0    6.0     60%    60%    0.00   0.00     6.0    6.0
    Link  Hill    Market       -   10.0       -   100%       -   0.00       -   10.0

    Journeys (average minutes per trip)
                           Time   Time   Ideal  Ideal
    From    To    Trips  before  after  before  after
    Hill    Quay     10   20.00   7.00   20.00   7.00
    Market  Quay      4    3.00   4.00    3.00   4.00
    Mill    Quay      6    4.00   5.00    4.00   5.00

    Every trip has a route.

    Totals (times in minutes)
                                                 before                       after
    Trips with a route                               20                          20
    Trips with no route                               0                           0
    Total travel time                     236.00 ± 0.01               116.00 ± 0.01
    With ideal routing                    236.00 ± 0.01               116.00 ± 0.01
    Lost to selfish routing  inconclusive (0.00 ± 0.01)  inconclusive (0.00 ± 0.01)

    Each added road, with the rest of the proposal in place
    Link: BETTER
      Total travel time falls by 120.00 ± 0.01 minutes (50.85%).

    Journeys made worse (times in minutes)
    From    To    Trips  Before  After  Extra
    Mill    Quay      6    4.00   5.00   6.00
    Market  Quay      4    3.00   4.00   4.00
    In all: 2 journeys, 10 trips.

    Verdict: BETTER
      Total travel time falls by 120.00 ± 0.01 minutes (50.85%).

    """
  expect_report(town, proposal, "--worse 5", expected)
}

test "lost routes come before slower journeys, and the rows that are left out still count"
    with scenarios {
  town = """
    road North Mill -> Hill minutes 2 capacity 10 delay 0
    road East Mill -> Quay minutes 3 capacity 10 delay 0
    road West Mill -> Farm minutes 4 capacity 10 delay 0
    road Ford Mill -> Island minutes 5 capacity 10 delay 0
    road Track Island -> Point minutes 1 capacity 10 delay 0
    trips Mill -> Quay 2
    trips Mill -> Hill 8
    trips Mill -> Farm 1200
    trips Mill -> Island 1
    trips Mill -> Point 3
    """
  proposal = """
    change North minutes 4
    change East minutes 11
    change West minutes 5
    close Ford
    """
  expected = """
    Trips with no possible route
                   Trips  Trips
    From  To      before  after
    Mill  Island       0      1
    Mill  Point        0      3

    Totals (times in minutes)
                                                 before                       after
    Trips with a route                            1,214                       1,210
    Trips with no route                               0                           4
    Total travel time                   4,845.00 ± 0.01             6,054.00 ± 0.01
    With ideal routing                  4,845.00 ± 0.01             6,054.00 ± 0.01
    Lost to selfish routing  inconclusive (0.00 ± 0.01)  inconclusive (0.00 ± 0.01)

    Journeys made worse (times in minutes)
    From  To      Trips  Before     After     Extra
    Mill  Point       3    6.00  no route         -
    Mill  Island      1    5.00  no route         -
    Mill  Farm    1,200    4.00      5.00  1,200.00
    Mill  Quay        2    3.00     11.00     16.00
    Mill  Hill        8    2.00      4.00     16.00
    In all: 5 journeys, 1,214 trips.

    Verdict: CUTS OFF 4 trips that had a route
      For the 1,210 trips with a route either way:
      Total travel time rises by 1,232.00 ± 0.01 minutes (25.55%).

    """
  expect_report(town, proposal, "--summary --worse 10", expected)

  last_rows = """
    Mill  Quay        2    3.00     11.00     16.00
    Mill  Hill        8    2.00      4.00     16.00

    """
  expect_report(town, proposal, "--summary --worse 3", expected.replace(last_rows, ""))
}

test "one journey of one trip is worse, and those with no route today aren't" with scenarios {
  town = """
    road High Mill -> Market minutes 2 capacity 10 delay 0
    road Lane Market -> Quay minutes 3 capacity 10 delay 0
    trips Mill -> Quay 1
    trips Farm -> Quay 5
    trips Island -> Quay 7
    """
  proposal = """
    road Track Farm -> Market minutes 4 capacity 10 delay 0
    junction Market minutes 1 capacity 6 delay 1 power 1
    """
  expected = """
    Routes before the change
    From  To    Trips  Minutes  Roads
    Mill  Quay    1.0     5.00  High > Lane

    Routes after the change
    From  To    Trips  Minutes  Roads
    Mill  Quay    1.0     7.00  High > Lane
    Farm  Quay    5.0     9.00  Track > Lane

    Trips with no possible route
                   Trips  Trips
    From    To    before  after
    Farm    Quay       5      0
    Island  Quay       7      7

    Totals (times in minutes)
                                                 before                       after
    Trips with a route                                1                           6
    Trips with no route                              12                           7
    Total travel time                       5.00 ± 0.01                52.00 ± 0.01
    With ideal routing                      5.00 ± 0.01                52.00 ± 0.01
    Lost to selfish routing  inconclusive (0.00 ± 0.01)  inconclusive (0.00 ± 0.01)

    Each added road, with the rest of the proposal in place
    Track: CONNECTS 5 trips that would have no route without it, but WORSE for the rest
      For the 1 trip with a route either way:
      Total travel time rises by 0.83 ± 0.01 minutes (13.51%).

    Each added road alone, in today's town
    Track: CONNECTS 5 trips that had no route, but WORSE for the rest
      For the 1 trip with a route either way:
      Total travel time rises by 2.00 ± 0.01 minutes (40.00%).

    Journeys made worse (times in minutes)
    From  To    Trips  Before  After  Extra
    Mill  Quay      1    5.00   7.00   2.00
    In all: 1 journey, 1 trip.

    Verdict: CONNECTS 5 trips that had no route, but WORSE for the rest
      For the 1 trip with a route either way:
      Total travel time rises by 2.00 ± 0.01 minutes (40.00%).

    """
  expect_report(town, proposal, "--summary --routes --worse 1", expected)
}

test "--worse says so if no journey is worse" with scenarios {
  town = """
    road High Mill -> Market minutes 5 capacity 10 delay 0
    trips Mill -> Market 4
    """
  proposal = """
    change High minutes 3
    """
  expected = """
    Every trip has a route.

    Totals (times in minutes)
                                                 before                       after
    Trips with a route                                4                           4
    Trips with no route                               0                           0
    Total travel time                      20.00 ± 0.01                12.00 ± 0.01
    With ideal routing                     20.00 ± 0.01                12.00 ± 0.01
    Lost to selfish routing  inconclusive (0.00 ± 0.01)  inconclusive (0.00 ± 0.01)

    No journey was found to be worse.

    Verdict: BETTER
      Total travel time falls by 8.00 ± 0.01 minutes (40.00%).

    """
  expect_report(town, proposal, "--summary --worse 5", expected)
}

test "a rise that's within the error is counted as inconclusive" with scenarios {
  town = braess + "road Lane Farm -> Mill minutes 5 capacity 9\ntrips Farm -> Mill 3"
  (closure, line_above) =
    each(("", "No journey was found to be worse."), ("close Lane", "In all: 1 journey, 3 trips."))
  options = each("--worse 1", "--worse 9 --summary")
  with_proposal(town, "change NorthRing minutes 46\nchange SouthRing minutes 46\n{closure}", () => {
    report = run_command("town proposal --tolerance 0.5 {options}").stdout
    expect report.contains("\n{line_above}\nInconclusive rises: 1 journey, 4,000 trips.\n\nVerdict")
  })
}

test "--worse needs a proposal, and a whole number from 1" with scenarios {
  town = "road High Mill -> Market minutes 5 capacity 10 delay 0\ntrips Mill -> Market 4\n"
  with_proposal(town, "change High minutes 3\n", () => {
    for arguments in [
      "town --worse 5",
      "missing --worse 5",
      "town proposal --worse 0",
      "town proposal --worse -1",
      "town proposal --worse 1.5",
      "town proposal --worse all",
      "town proposal --worse",
    ] {
      result = run_command(arguments)
      expect result.exit_code == 2 and result.stdout == ""
      expect result.stderr.lines()[0].contains("--worse")
    }
  })
}

test "a misspelled place gets a warning" with scenarios {
  town = """
    road Old Orchard <-> Quay minutes 20 capacity 100 delay 0
    trips Orchard -> Quay 100
    """
  proposal = `road "New Bridge" Orchard <-> Qauy minutes 7 capacity 100 delay 0`
  expected = """
    Every trip has a route.

    Totals (times in minutes)
                                                 before                       after
    Trips with a route                              100                         100
    Trips with no route                               0                           0
    Total travel time                   2,000.00 ± 0.01             2,000.00 ± 0.01
    With ideal routing                  2,000.00 ± 0.01             2,000.00 ± 0.01
    Lost to selfish routing  inconclusive (0.00 ± 0.01)  inconclusive (0.00 ± 0.01)

    Warning: "Qauy" is a new place that only "New Bridge" touches. Is it misspelled?

    Each added road, with the rest of the proposal in place
    New Bridge: INCONCLUSIVE
      The change of 0.00 ± 0.01 minutes is within the solver's error: inconclusive.

    Verdict: INCONCLUSIVE
      The change of 0.00 ± 0.01 minutes is within the solver's error: inconclusive.

    """
  expect_report(town, proposal, "--summary", expected)
}

test "a summary has every warning, in order" with scenarios {
  town = """
    road One A -> B minutes 10 capacity 10 delay 10 power 1
    road Two A -> B minutes 12 capacity 10 delay 10 power 1
    trips A -> B 10
    """
  proposal = """
    road Three A -> B minutes 11 capacity 10 delay 10 power 1
    road Stub Y -> X minutes 1 capacity 100 delay 0
    """
  expected = """
    Every trip has a route.

    Totals (times in minutes)
                                                   before                         after
    Trips with a route                                 10                            10
    Trips with no route                                 0                             0
    Total travel time                     200.00 ± 169.45               200.00 ± 184.88
    With ideal routing                    200.00 ± 180.01               200.00 ± 190.01
    Lost to selfish routing  inconclusive (0.00 ± 349.45)  inconclusive (0.00 ± 374.88)

    Warning: "Y" is a new place that only "Stub" touches. Is it misspelled?
    Warning: "X" is a new place that only "Stub" touches. Is it misspelled?

    Warning: traffic before the change hadn't settled when the rounds ran out.
    Warning: ideal routing before the change hadn't settled when the rounds ran out.
    Warning: traffic after the change hadn't settled when the rounds ran out.
    Warning: ideal routing after the change hadn't settled when the rounds ran out.
    Warning: traffic without Three hadn't settled when the rounds ran out.
    Warning: traffic without Stub hadn't settled when the rounds ran out.
    Warning: traffic with Three alone hadn't settled when the rounds ran out.
    Warning: traffic with Stub alone hadn't settled when the rounds ran out.
    The errors that are shown allow for that. A larger --max-rounds may narrow them.

    Each added road, with the rest of the proposal in place
    Three: INCONCLUSIVE
      The change of 0.00 ± 354.32 minutes is within the solver's error: inconclusive.
    Stub: INCONCLUSIVE
      The change of 0.00 ± 369.75 minutes is within the solver's error: inconclusive.

    Each added road alone, in today's town
    Three: INCONCLUSIVE
      The change of 0.00 ± 354.32 minutes is within the solver's error: inconclusive.
    Stub: INCONCLUSIVE
      The change of 0.00 ± 338.90 minutes is within the solver's error: inconclusive.

    Verdict: INCONCLUSIVE
      The change of 0.00 ± 354.32 minutes is within the solver's error: inconclusive.

    """
  expect_report(town, proposal, "--summary --max-rounds 0", expected)
}

test "a warning names each solution that didn't settle" with scenarios {
  options = each("", " --summary") + each("", " --routes")
  with_proposal(braess, shortcut, () => {
    expect lines_of("town proposal --max-rounds 0{options}")
        .filter(line => line.starts_with("Warning"))
      == [
        "Warning: traffic before the change hadn't settled when the rounds ran out.",
        "Warning: ideal routing before the change hadn't settled when the rounds ran out.",
        "Warning: ideal routing after the change hadn't settled when the rounds ran out.",
        "Warning: traffic without Shortcut hadn't settled when the rounds ran out.",
      ]
  })
}

test "there's a warning if only the traffic with a road alone didn't settle" with scenarios {
  options = each("", " --summary") + each("", " --routes")
  town = "road Old A -> B minutes 20 capacity 10 delay 0\ntrips A -> B 10"
  proposal = """
    road Narrow A -> B minutes 10 capacity 10 delay 20 power 1
    change Old minutes 5
    """
  with_proposal(town, proposal, () => {
    lines = lines_of("town proposal --max-rounds 0{options}")
    expect lines.filter(line => line.starts_with("Warning"))
      == ["Warning: traffic with Narrow alone hadn't settled when the rounds ran out."]
  })
}

test "there's a warning if only the traffic with a group alone didn't settle" with scenarios {
  town = "road Old A -> B minutes 20 capacity 10 delay 0\ntrips A -> B 10"
  proposal = """
    road Narrow A -> M minutes 10 capacity 10 delay 20 power 1
    road Wide M -> B minutes 0 capacity 10
    change Old minutes 5
    """
  with_proposal(town, proposal, () => {
    expect lines_of("town proposal --max-rounds 0").filter(line => line.starts_with("Warning"))
      == ["Warning: traffic with Narrow + Wide alone hadn't settled when the rounds ran out."]
  })
}

test "a mistake in a proposal names that file" with scenarios {
  with_proposal(braess, "open Shortcut", () => {
    expect run_command("town proposal") == CommandResult {
      exit_code: 1,
      stderr: "traffic: proposal:1: there's no road \"Shortcut\" before this line\n",
    }
  })
}

test "trips with no route are listed with their exact count, even in a summary" with scenarios {
  town = """
    road High A -> B minutes 1 capacity 10
    road Low B -> C minutes 1 capacity 10
    road Ford A -> D minutes 1 capacity 10
    ban High onto Low at B
    close Ford
    trips A -> B 10
    trips A -> A 4
    trips A -> C 1
    trips B -> A 9007199254740993
    trips A -> D 20
    trips A -> Nowhere 300
    """
  with_town(town, () => {
    expect lines_of("town --summary")[..11] == [
      "Trips with no possible route",
      "From To Trips",
      "A C 1",
      "A D 20",
      "A Nowhere 300",
      "B A 9,007,199,254,740,993",
      "",
      "Totals (times in minutes)",
      "Trips with a route 14",
      "Trips with no route 9,007,199,254,741,314",
      "Total travel time 11.50 ± 0.01",
    ]
    expect lines_of("town").has("Ford A D closed - - -")
    expect lines_of("town").has("A C 1 no route no route")
    expect lines_of("town --routes").has("A A 4.0 0.00 -")
  })
}

test "a run that stops early warns, unless that's within the tolerance" with scenarios {
  with_town(braess, () => {
    warning = "Warning: traffic hadn't settled when the rounds ran out."
    expect lines_of("town --max-rounds 0").has(warning)
    expect not lines_of("town --max-rounds 0 --tolerance 0.5").has(warning)
    expect not lines_of("town").any(line => line.starts_with("Warning"))
  })
}

test "a nearly empty pair of roads settles, with no warning" with scenarios {
  town = """
    road Gate Yard -> Street minutes 0 capacity 100 delay 10 power 1
    road Ramp Yard -> Street minutes 0 capacity 1000 delay 1
    road Main Home -> Work minutes 10 capacity 10 delay 0
    trips Yard -> Street 2
    trips Home -> Work 3
    """
  expected = """
    Roads (flow and ideal flow in trips, delay in minutes)
    Road  From  To      Flow  Load  Delay  Ideal
    Gate  Yard  Street   0.0    0%   0.00    0.0
    Ramp  Yard  Street   2.0    0%   0.00    2.0
    Main  Home  Work     3.0   30%   0.00    3.0

    Journeys (average minutes per trip)
    From  To      Trips   Time  Ideal
    Yard  Street      2   0.00   0.00
    Home  Work        3  10.00  10.00

    Every trip has a route.

    Totals (times in minutes)
    Trips with a route                                5
    Trips with no route                               0
    Total travel time                      30.00 ± 0.01
    With ideal routing                     30.00 ± 0.01
    Lost to selfish routing  inconclusive (0.00 ± 0.01)

    """
  with_town(town, () => expect run_command("town") == CommandResult { stdout: expected })
}

test "an empty town has nothing to travel" with scenarios {
  with_town("", () => expect lines_of("town").has("Total travel time 0.00 ± 0.01"))
}

test "each mistake has its message and exit code" with scenarios {
  with_town("# Roads\nclose High", () => {
    expect run_command("town") == CommandResult {
      exit_code: 1,
      stderr: "traffic: town:2: there's no road \"High\" before this line\n",
    }

    expect run_command("x")
      == CommandResult { exit_code: 2, stderr: "traffic: \"x\": no such file or folder\n" }
    for arguments in ["", "town --tolerance 1", "town --tolerance nan", "town --max-rounds -1"] {
      expect run_command(arguments).exit_code == 2
    }
  })
}

test "a comment doesn't hide the rest of a file whose lines end with CR alone" with scenarios {
  with_town("# Braess's network\n{braess}".replace("\n", "\r"), () => {
    expect run_command("town") == CommandResult {
      exit_code: 1,
      stderr: "traffic: town:1: a line has to end with LF or CR LF, and no other line break\n",
    }
  })
}

test "a reader that goes away ends the tool with 141" with scenarios {
  with_town(braess, () => {
    process = start_command("town")
    process.close_output()
    expect process.wait_for_exit(1m) == 141
  })
}
