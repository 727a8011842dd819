// The verdicts on each added road, with the rest of the proposal in place and alone.
import server/scenarios
import ../main { expect_ending, expect_report, lines_of, with_proposal }
import ../samples { braess, braess_with, shortcut }

test "a harmful road is flagged inside a proposal that helps" with scenarios {
  town = braess + "road Slow A -> B minutes 60 capacity 1 delay 0\ntrips A -> B 4000"
  expect_ending(town, shortcut + "road Fast A -> B minutes 10 capacity 1 delay 0", [
    "Each added road, with the rest of the proposal in place",
    "Shortcut: WORSE",
    "Total travel time rises by 60,000.00 ± 0.12 minutes (20.00%).",
    "Fast: BETTER",
    "Total travel time falls by 200,000.00 ± 0.18 minutes (35.71%).",
    "",
    "Each added road alone, in today's town",
    "Shortcut: WORSE",
    "Total travel time rises by 60,000.00 ± 0.15 minutes (12.00%).",
    "Fast: BETTER",
    "Total travel time falls by 200,000.00 ± 0.09 minutes (40.00%).",
    "",
    "Verdict: BETTER",
    "Total travel time falls by 140,000.00 ± 0.13 minutes (28.00%).",
  ])
}

test "two harmful roads that hide each other are flagged alone" with scenarios {
  town = braess_with(40) + """
    road Lane Farm -> Dairy minutes 100 capacity 100 delay 0
    trips Farm -> Dairy 10
    """
  proposal = """
    road Cut1 North -> South minutes 0 capacity 100 delay 0
    road Cut2 North -> South minutes 0 capacity 100 delay 0
    road Bypass Farm -> Dairy minutes 10 capacity 100 delay 0
    """
  expected = """
    Every trip has a route.

    Totals (times in minutes)
                                                 before            after
    Trips with a route                               50               50
    Trips with no route                               0                0
    Total travel time                   3,600.00 ± 0.01  3,300.00 ± 0.01
    With ideal routing                  3,600.00 ± 0.01  2,687.50 ± 0.01
    Lost to selfish routing  inconclusive (0.00 ± 0.01)    612.50 ± 0.01

    Each added road, with the rest of the proposal in place
    Cut1: INCONCLUSIVE
      The change of 0.00 ± 0.01 minutes is within the solver's error: inconclusive.
    Cut2: INCONCLUSIVE
      The change of 0.00 ± 0.01 minutes is within the solver's error: inconclusive.
    Bypass: BETTER
      Total travel time falls by 900.00 ± 0.01 minutes (21.43%).

    Each added road alone, in today's town
    Cut1: WORSE
      Total travel time rises by 600.00 ± 0.01 minutes (16.67%).
    Cut2: WORSE
      Total travel time rises by 600.00 ± 0.01 minutes (16.67%).
    Bypass: BETTER
      Total travel time falls by 900.00 ± 0.01 minutes (25.00%).

    Verdict: BETTER
      Total travel time falls by 300.00 ± 0.01 minutes (8.33%).

    """
  expect_report(town, proposal, "--summary", expected)
}

test "a road that's judged alone keeps the proposal's bans onto it" with scenarios {
  town = braess_with(40)
  proposal = """
    road Cut1 North -> South minutes 0 capacity 100 delay 0
    road Cut2 North -> South minutes 0 capacity 100 delay 0
    ban NorthBridge onto Cut1 at North
    """
  expected = """
    Every trip has a route.

    Totals (times in minutes)
                                                 before            after
    Trips with a route                               40               40
    Trips with no route                               0                0
    Total travel time                   2,600.00 ± 0.01  3,200.00 ± 0.01
    With ideal routing                  2,600.00 ± 0.01  2,587.50 ± 0.01
    Lost to selfish routing  inconclusive (0.00 ± 0.01)    612.50 ± 0.01

    Each added road, with the rest of the proposal in place
    Cut1: INCONCLUSIVE
      The change of 0.00 ± 0.01 minutes is within the solver's error: inconclusive.
    Cut2: WORSE
      Total travel time rises by 600.00 ± 0.01 minutes (23.08%).

    Each added road alone, in today's town
    Cut1: INCONCLUSIVE
      The change of 0.00 ± 0.01 minutes is within the solver's error: inconclusive.
    Cut2: WORSE
      Total travel time rises by 600.00 ± 0.01 minutes (23.08%).

    Verdict: WORSE
      Total travel time rises by 600.00 ± 0.01 minutes (23.08%).

    """
  expect_report(town, proposal, "--summary", expected)
}

test "a direction that's reopened alone has the proposal's settings and turns" with scenarios {
  town = """
    road Drive H -> A minutes 1 capacity 100 delay 0
    road Main A <-> B minutes 20 capacity 100 delay 0
    road Ford A <-> B minutes 12 capacity 100 delay 0
    close Ford from A
    ban Drive onto Ford at A
    trips H -> B 100
    trips B -> A 10
    """
  proposal = """
    open Ford
    change Ford minutes 5
    allow Drive onto Ford at A
    change Main minutes 15
    """
  expected = """
    Every trip has a route.

    Totals (times in minutes)
                                                 before                       after
    Trips with a route                              110                         110
    Trips with no route                               0                           0
    Total travel time                   2,220.00 ± 0.01               650.00 ± 0.01
    With ideal routing                  2,220.00 ± 0.01               650.00 ± 0.01
    Lost to selfish routing  inconclusive (0.00 ± 0.01)  inconclusive (0.00 ± 0.01)

    Each added road, with the rest of the proposal in place
    Ford: BETTER
      Total travel time falls by 1,000.00 ± 0.01 minutes (60.61%).

    Each added road alone, in today's town
    Ford: BETTER
      Total travel time falls by 1,500.00 ± 0.01 minutes (67.57%).

    Verdict: BETTER
      Total travel time falls by 1,570.00 ± 0.01 minutes (70.72%).

    """
  expect_report(town, proposal, "--summary", expected)
}

test "a road isn't judged alone as well if it's the whole proposal" with scenarios {
  town = braess + """
    road Lane Work <-> Farm minutes 1 capacity 9
    road Track Farm <-> Wood minutes 1 capacity 9
    ban Lane onto Lane at Farm
    ban Lane onto Track at Farm
    close Track from Farm
    junction Work minutes 3 capacity 9
    """
  (proposal, is_judged_alone) = each(
    ("close Lane", false),
    ("open Track", false),
    ("open Track\nchange Track from Farm minutes 2\nallow Lane onto Track at Farm", false),
    ("{shortcut}ban NorthBridge onto Shortcut at North", false),
    ("{shortcut.replace("->", "<->")}close Shortcut from South", false),
    ("{shortcut}road Spare Work -> Home minutes 1 capacity 9\nclose Spare", false),
    ("{shortcut}allow Lane onto Lane at Farm\nban Lane onto Lane at Farm", false),
    ("road Spur Work <-> End minutes 1 capacity 9\nban through at End", false),
    ("{shortcut}ban through at Home", false),  // No road leads there, so it has no turns.
    ("{shortcut}allow u-turns\nban Lane onto Lane at Farm", false),
    ("{shortcut.replace("->", "<->")}ban u-turns at North", false),
    ("{shortcut}junction Work minutes 1 capacity 1\njunction Work minutes 3 capacity 9", false),
    ("open Track\njunction Work minutes 3 capacity 9 delay 0.45 power 4", false),
    ("{shortcut}junction Work minutes 3 capacity 10", true),
    ("{shortcut}junction North minutes 0 capacity 9", true),
    ("{shortcut}ban u-turns", true),
    ("{shortcut}ban through at North", true),
    ("open Track\nchange Track minutes 2", true),
    ("{shortcut}close Lane", true),
    ("{shortcut}open Track", true),
    ("{shortcut}allow Lane onto Lane at Farm", true),
    ("{shortcut}ban Lane onto Lane at Work", true),
  )
  with_proposal(town, proposal, () => {
    expect lines_of("town proposal").has("Each added road alone, in today's town")
      == is_judged_alone
  })
}

test "a delay that's changed and put back isn't a change" with scenarios {
  town = """
    road Old A <-> B minutes 10 capacity 100
    trips A -> B 100
    """
  proposal = """
    road New A -> B minutes 5 capacity 100
    change Old delay 5
    change Old delay 1.5
    """
  expected = """
    Every trip has a route.

    Totals (times in minutes)
                                                 before                       after
    Trips with a route                              100                         100
    Trips with no route                               0                           0
    Total travel time                   1,150.00 ± 0.01               575.00 ± 0.01
    With ideal routing                  1,150.00 ± 0.01               575.00 ± 0.01
    Lost to selfish routing  inconclusive (0.00 ± 0.01)  inconclusive (0.00 ± 0.01)

    Each added road, with the rest of the proposal in place
    New: BETTER
      Total travel time falls by 575.00 ± 0.01 minutes (50.00%).

    Verdict: BETTER
      Total travel time falls by 575.00 ± 0.01 minutes (50.00%).

    """
  expect_report(town, proposal, "--summary", expected)
}

test "a road that replaces a closed one isn't said to connect trips that had no route"
    with scenarios {
  town = """
    road Old A <-> B minutes 3 capacity 100 delay 0
    trips A -> B 100
    """
  proposal = """
    close Old
    road New A <-> B minutes 9 capacity 100 delay 0
    """
  expected = """
    Every trip has a route.

    Totals (times in minutes)
                                                 before                       after
    Trips with a route                              100                         100
    Trips with no route                               0                           0
    Total travel time                     300.00 ± 0.01               900.00 ± 0.01
    With ideal routing                    300.00 ± 0.01               900.00 ± 0.01
    Lost to selfish routing  inconclusive (0.00 ± 0.01)  inconclusive (0.00 ± 0.01)

    Each added road, with the rest of the proposal in place
    New: CONNECTS 100 trips that would have no route without it

    Each added road alone, in today's town
    New: INCONCLUSIVE
      The change of 0.00 ± 0.01 minutes is within the solver's error: inconclusive.

    Verdict: WORSE
      Total travel time rises by 600.00 ± 0.01 minutes (200.00%).

    """
  expect_report(town, proposal, "--summary", expected)
}

test "a road that connects trips has the right words in each section" with scenarios {
  town = """
    road Old A -> B minutes 20 capacity 100 delay 0
    trips A -> B 100
    trips Island -> B 1
    """
  proposal = """
    road West A -> Mid minutes 4 capacity 100 delay 0
    road East Mid -> B minutes 4 capacity 100 delay 0
    road Causeway Island -> B minutes 5 capacity 100 delay 0
    """
  expected = """
    Trips with no possible route
                 Trips  Trips
    From    To  before  after
    Island  B        1      0

    Totals (times in minutes)
                                                 before                       after
    Trips with a route                              100                         101
    Trips with no route                               1                           0
    Total travel time                   2,000.00 ± 0.01               805.00 ± 0.01
    With ideal routing                  2,000.00 ± 0.01               805.00 ± 0.01
    Lost to selfish routing  inconclusive (0.00 ± 0.01)  inconclusive (0.00 ± 0.01)

    Each added road, with the rest of the proposal in place
    West: BETTER
      Total travel time falls by 1,200.00 ± 0.01 minutes (59.85%).
    East: BETTER
      Total travel time falls by 1,200.00 ± 0.01 minutes (59.85%).
    Causeway: CONNECTS 1 trip that would have no route without it
      For the 100 trips with a route either way:
      The change of 0.00 ± 0.01 minutes is within the solver's error: inconclusive.
    West + East: BETTER
      Total travel time falls by 1,200.00 ± 0.01 minutes (59.85%).

    Each added road alone, in today's town
    West: INCONCLUSIVE
      The change of 0.00 ± 0.01 minutes is within the solver's error: inconclusive.
    East: INCONCLUSIVE
      The change of 0.00 ± 0.01 minutes is within the solver's error: inconclusive.
    Causeway: CONNECTS 1 trip that had no route
      For the 100 trips with a route either way:
      The change of 0.00 ± 0.01 minutes is within the solver's error: inconclusive.
    West + East: BETTER
      Total travel time falls by 1,200.00 ± 0.01 minutes (60.00%).

    Verdict: CONNECTS 1 trip that had no route
      For the 100 trips with a route either way:
      Total travel time falls by 1,200.00 ± 0.01 minutes (60.00%).

    """
  expect_report(town, proposal, "--summary", expected)
}
