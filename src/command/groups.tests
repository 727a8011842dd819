// Added roads that are judged together, as a group.
import server/scenarios
import ../main { report_on, saved_report, section, verdicts_alone, verdicts_with_rest }
import ../samples { braess_with }

test "two harmful bypasses that are each written in two parts are flagged alone" with scenarios {
  town = braess_with(4) + """
    road Far X -> Y minutes 30 capacity 10 delay 0
    trips X -> Y 4
    """
  proposal = """
    road Cut1a North -> M1 minutes 0 capacity 10 delay 0
    road Cut1b M1 -> South minutes 0 capacity 10 delay 0
    road Cut2a North -> M2 minutes 0 capacity 10 delay 0
    road Cut2b M2 -> South minutes 0 capacity 10 delay 0
    change Far minutes 10
    """
  report = report_on(town, proposal, "--summary")
  expect verdicts_alone(report) == [
    "Cut1a: INCONCLUSIVE",
    "Cut1b: INCONCLUSIVE",
    "Cut2a: INCONCLUSIVE",
    "Cut2b: INCONCLUSIVE",
    "Cut1a + Cut1b: WORSE",
    "Cut2a + Cut2b: WORSE",
  ]
  expect report == saved_report("two-harmful-bypasses")
}

test "a chain is named in the table's order, and has the junctions at every road's ends"
    with scenarios {
  town = """
    road Old A -> B minutes 20 capacity 10 delay 0
    road Lane C -> D minutes 9 capacity 10 delay 0
    trips A -> B 4
    trips C -> D 2
    """
  proposal = """
    road West A -> M minutes 2 capacity 10 delay 0
    road Spur C -> D minutes 6 capacity 10 delay 0
    road East N -> B minutes 3 capacity 10 delay 0
    road Middle M -> N minutes 4 capacity 10 delay 0
    junction N minutes 1 capacity 10 delay 0
    """
  report = report_on(town, proposal)
  expect verdicts_alone(report) == [
    "West: INCONCLUSIVE",
    "Spur: BETTER",
    "East: INCONCLUSIVE",
    "Middle: INCONCLUSIVE",
    "West + East + Middle: BETTER",
  ]
  expect section(report, "Each added road alone").last()
    == "Total travel time falls by 40.00 ± 0.01 minutes (40.82%)."
  expect report == saved_report("chain-with-junction")
}

test "a reopened road is grouped at a place that only closed roads touch today" with scenarios {
  town = """
    road Old A -> B minutes 10 capacity 10 delay 0
    road Ford A -> Isle minutes 2 capacity 10 delay 0
    close Ford
    trips A -> B 4
    trips A -> Isle 3
    """
  proposal = """
    open Ford
    road Bridge Isle -> B minutes 3 capacity 10 delay 0
    """
  report = report_on(town, proposal, "--summary")
  expect verdicts_alone(report) == [
    "Ford: CONNECTS 3 trips that had no route",
    "Bridge: INCONCLUSIVE",
    "Ford + Bridge: CONNECTS 3 trips that had no route",
  ]
  expect report == saved_report("reopened-road-in-group")
}

test "roads that meet at an open road aren't grouped" with scenarios {
  town = """
    road Old A -> B minutes 10 capacity 10 delay 0
    road Track M -> Farm minutes 1 capacity 10 delay 0
    trips A -> B 4
    """
  proposal = """
    road West A -> M minutes 2 capacity 10 delay 0
    road East M -> B minutes 3 capacity 10 delay 0
    """
  report = report_on(town, proposal, "--summary")
  expect verdicts_with_rest(report) == ["West: BETTER", "East: BETTER"]
  expect verdicts_alone(report) == ["West: INCONCLUSIVE", "East: INCONCLUSIVE"]
  expect report == saved_report("meeting-at-open-road")
}

test "a group that's judged alone keeps the proposal's bans onto it" with scenarios {
  town = """
    road High Home -> A minutes 1 capacity 10 delay 0
    road Old A -> B minutes 10 capacity 10 delay 0
    trips Home -> B 4
    trips A -> B 3
    """
  proposal = """
    road West A -> M minutes 2 capacity 10 delay 0
    road East M -> B minutes 3 capacity 10 delay 0
    ban High onto West at A
    change Old minutes 9
    """
  report = report_on(town, proposal, "--summary")
  expect section(report, "Each added road alone").last_items(2)
    == ["West + East: BETTER", "Total travel time falls by 15.00 ± 0.01 minutes (20.27%)."]
  expect report == saved_report("ban-onto-group")
}

test "a road that's built and left closed doesn't join two groups" with scenarios {
  town = """
    road Old A -> B minutes 10 capacity 10 delay 0
    road Lane C -> D minutes 9 capacity 10 delay 0
    trips A -> B 4
    trips C -> D 2
    """
  proposal = """
    road West A -> M minutes 2 capacity 10 delay 0
    road Up C -> N minutes 1 capacity 10 delay 0
    road Tie M -> N minutes 1 capacity 10 delay 0
    road East M -> B minutes 3 capacity 10 delay 0
    road Down N -> D minutes 5 capacity 10 delay 0
    close Tie
    """
  report = report_on(town, proposal, "--summary")
  expect verdicts_with_rest(report) == [
    "West: BETTER",
    "Up: BETTER",
    "East: BETTER",
    "Down: BETTER",
    "West + East: BETTER",
    "Up + Down: BETTER",
  ]
  expect report == saved_report("closed-road-between-groups")
}
