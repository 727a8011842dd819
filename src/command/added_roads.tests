// The verdicts on each added road, with the rest of the proposal in place and alone.
import server/scenarios
import ../main {
  expect_ending, lines_of, report_on, rows_under, saved_report, verdicts_alone, verdicts_with_rest,
  with_proposal,
}
import ../samples { braess, braess_with, shortcut }

test "a harmful road is flagged inside a proposal that helps" with scenarios {
  town = braess + "road Slow A -> B minutes 60 capacity 1 delay 0\ntrips A -> B 4000"
  expect_ending(town, shortcut + "road Fast A -> B minutes 10 capacity 1 delay 0", [
    "Each added road, with the rest of the proposal in place",
    "Shortcut: WORSE",
    "Total travel time rises by 60,000.00 ± 0.12 minutes (20.00%).",
    "Fast: BETTER",
    "Total travel time falls by 200,000.00 ± 0.18 minutes (35.71%).",
    "",
    "Each added road alone, in today's town",
    "Shortcut: WORSE",
    "Total travel time rises by 60,000.00 ± 0.15 minutes (12.00%).",
    "Fast: BETTER",
    "Total travel time falls by 200,000.00 ± 0.09 minutes (40.00%).",
    "",
    "Verdict: BETTER",
    "Total travel time falls by 140,000.00 ± 0.13 minutes (28.00%).",
  ])
}

test "two harmful roads that hide each other are flagged alone" with scenarios {
  town = braess_with(40) + """
    road Lane Farm -> Dairy minutes 100 capacity 100 delay 0
    trips Farm -> Dairy 10
    """
  proposal = """
    road Cut1 North -> South minutes 0 capacity 100 delay 0
    road Cut2 North -> South minutes 0 capacity 100 delay 0
    road Bypass Farm -> Dairy minutes 10 capacity 100 delay 0
    """
  report = report_on(town, proposal, "--summary")
  expect verdicts_with_rest(report) == [
    "Cut1: INCONCLUSIVE",
    "Cut2: INCONCLUSIVE",
    "Bypass: BETTER",
  ]
  expect verdicts_alone(report) == ["Cut1: WORSE", "Cut2: WORSE", "Bypass: BETTER"]
  expect report == saved_report("two-harmful-roads")
}

test "a road that's judged alone keeps the proposal's bans onto it" with scenarios {
  town = braess_with(40)
  proposal = """
    road Cut1 North -> South minutes 0 capacity 100 delay 0
    road Cut2 North -> South minutes 0 capacity 100 delay 0
    ban NorthBridge onto Cut1 at North
    """
  report = report_on(town, proposal, "--summary")
  expect verdicts_alone(report) == ["Cut1: INCONCLUSIVE", "Cut2: WORSE"]
  expect report == saved_report("ban-onto-added-road")
}

test "a direction that's reopened alone has the proposal's settings and turns" with scenarios {
  town = """
    road Drive H -> A minutes 1 capacity 100 delay 0
    road Main A <-> B minutes 20 capacity 100 delay 0
    road Ford A <-> B minutes 12 capacity 100 delay 0
    close Ford from A
    ban Drive onto Ford at A
    trips H -> B 100
    trips B -> A 10
    """
  proposal = """
    open Ford
    change Ford minutes 5
    allow Drive onto Ford at A
    change Main minutes 15
    """
  report = report_on(town, proposal, "--summary")
  expect rows_under(report, "Each added road alone")
    == ["Ford: BETTER", "Total travel time falls by 1,500.00 ± 0.01 minutes (67.57%)."]
  expect report == saved_report("reopened-direction")
}

test "a road isn't judged alone as well if it's the whole proposal" with scenarios {
  town = braess + """
    road Lane Work <-> Farm minutes 1 capacity 9
    road Track Farm <-> Wood minutes 1 capacity 9
    ban Lane onto Lane at Farm
    ban Lane onto Track at Farm
    close Track from Farm
    junction Work minutes 3 capacity 9
    """
  (proposal, is_judged_alone) = each(
    ("close Lane", false),
    ("open Track", false),
    ("open Track\nchange Track from Farm minutes 2\nallow Lane onto Track at Farm", false),
    ("{shortcut}ban NorthBridge onto Shortcut at North", false),
    ("{shortcut.replace("->", "<->")}close Shortcut from South", false),
    ("{shortcut}road Spare Work -> Home minutes 1 capacity 9\nclose Spare", false),
    ("{shortcut}allow Lane onto Lane at Farm\nban Lane onto Lane at Farm", false),
    ("road Spur Work <-> End minutes 1 capacity 9\nban through at End", false),
    ("{shortcut}ban through at Home", false),  // No road leads there, so it has no turns.
    ("{shortcut}allow u-turns\nban Lane onto Lane at Farm", false),
    ("{shortcut.replace("->", "<->")}ban u-turns at North", false),
    ("{shortcut}junction Work minutes 1 capacity 1\njunction Work minutes 3 capacity 9", false),
    ("open Track\njunction Work minutes 3 capacity 9 delay 0.45 power 4", false),
    ("{shortcut}junction Work minutes 3 capacity 10", true),
    ("{shortcut}junction North minutes 0 capacity 9", true),
    ("{shortcut}ban u-turns", true),
    ("{shortcut}ban through at North", true),
    ("open Track\nchange Track minutes 2", true),
    ("{shortcut}close Lane", true),
    ("{shortcut}open Track", true),
    ("{shortcut}allow Lane onto Lane at Farm", true),
    ("{shortcut}ban Lane onto Lane at Work", true),
  )
  with_proposal(town, proposal, () => {
    expect lines_of("town proposal").has("Each added road alone, in today's town")
      == is_judged_alone
  })
}

test "a delay that's changed and put back isn't a change" with scenarios {
  town = """
    road Old A <-> B minutes 10 capacity 100
    trips A -> B 100
    """
  proposal = """
    road New A -> B minutes 5 capacity 100
    change Old delay 5
    change Old delay 1.5
    """
  report = report_on(town, proposal, "--summary")
  expect verdicts_with_rest(report) == ["New: BETTER"]
  expect verdicts_alone(report) == []
  expect report == saved_report("delay-put-back")
}

test "a road that replaces a closed one isn't said to connect trips that had no route"
    with scenarios {
  town = """
    road Old A <-> B minutes 3 capacity 100 delay 0
    trips A -> B 100
    """
  proposal = """
    close Old
    road New A <-> B minutes 9 capacity 100 delay 0
    """
  report = report_on(town, proposal, "--summary")
  expect verdicts_with_rest(report)
    == ["New: CONNECTS 100 trips that would have no route without it"]
  expect verdicts_alone(report) == ["New: INCONCLUSIVE"]
  expect report == saved_report("replaced-road")
}

test "a road that connects trips has the right words in each section" with scenarios {
  town = """
    road Old A -> B minutes 20 capacity 100 delay 0
    trips A -> B 100
    trips Island -> B 1
    """
  proposal = """
    road West A -> Mid minutes 4 capacity 100 delay 0
    road East Mid -> B minutes 4 capacity 100 delay 0
    road Causeway Island -> B minutes 5 capacity 100 delay 0
    """
  report = report_on(town, proposal, "--summary")
  expect verdicts_with_rest(report) == [
    "West: BETTER",
    "East: BETTER",
    "Causeway: CONNECTS 1 trip that would have no route without it",
    "West + East: BETTER",
  ]
  expect verdicts_alone(report) == [
    "West: INCONCLUSIVE",
    "East: INCONCLUSIVE",
    "Causeway: CONNECTS 1 trip that had no route",
    "West + East: BETTER",
  ]
  expect report == saved_report("connecting-road")
}
