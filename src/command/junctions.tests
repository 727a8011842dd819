// Junctions that take time to pass.
import server/scenarios
import ../main {
  report_on, report_on_town, rows_under, saved_report, verdicts_alone, verdicts_with_rest,
}

test "a junction delays the trips that pass it, and not those that start or end there"
    with scenarios {
  town = """
    road West W -> Cross minutes 2 capacity 100 delay 0
    road East Cross -> E minutes 2 capacity 100 delay 0
    road North N -> Cross minutes 1 capacity 100 delay 0
    road South Cross -> S minutes 1 capacity 100 delay 0
    road Bypass W -> E minutes 8 capacity 100 delay 0
    junction Cross minutes 1 capacity 100 delay 4 power 1
    trips W -> E 100
    trips W -> Cross 10
    trips Cross -> S 5
    trips N -> S 15
    """
  report = report_on_town(town, "--routes")
  expect rows_under(report, "Junctions")
    == ["Place Flow Load Delay Ideal", "Cross 75.0 75% 3.00 37.5"]
  expect rows_under(report, "Routes") == [
    "From To Trips Minutes Roads",
    "W E 60.0 8.00 West > East",
    "W E 40.0 8.00 Bypass",
    "W Cross 10.0 2.00 West",
    "Cross S 5.0 1.00 South",
    "N S 15.0 6.00 North > South",
  ]
  expect report == saved_report("junction-delay")
}

test "a trip that passes a junction twice counts twice, and a later line replaces its settings"
    with scenarios {
  town = """
    road In A -> Cross minutes 1 capacity 100 delay 0
    road Out Cross -> B minutes 1 capacity 100 delay 0
    road Spur Cross <-> End minutes 1 capacity 100 delay 0
    road Long A -> B minutes 9.8 capacity 100 delay 0
    ban In onto Out at Cross
    junction Cross minutes 0.5 capacity 100 delay 2 power 1
    trips A -> B 100
    """
  proposal = """
    junction End minutes 0.25 capacity 400 delay 0
    junction Cross minutes 1 capacity 200
    """
  report = report_on(town, proposal, "--routes")
  expect rows_under(report, "Junctions") == [
    "Flow Flow Load Load Delay Delay Ideal Ideal",
    "Place before after before after before after before after",
    "Cross 120.0 200.0 120% 100% 2.40 0.15 60.0 200.0",
    "End - 100.0 - 25% - 0.00 - 100.0",
  ]
  expect rows_under(report, "Routes after")
    == ["From To Trips Minutes Roads", "A B 100.0 6.55 In > Spur > Spur > Out"]
  expect report == saved_report("junction-passed-twice")
}

test "a road that's judged alone has the proposal's junctions at its ends, and today's elsewhere"
    with scenarios {
  town = """
    road West A -> Mid minutes 2 capacity 100 delay 0
    road East Mid -> Gate minutes 2 capacity 100 delay 0
    road Exit Gate -> B minutes 1 capacity 100 delay 0
    road Lane Farm -> Mid minutes 6 capacity 100 delay 0
    junction Gate minutes 3 capacity 100 delay 0
    trips A -> B 100
    trips Farm -> Mid 10
    """
  proposal = """
    road New Farm -> Mid minutes 2 capacity 100 delay 0
    junction Mid minutes 0.5 capacity 200 delay 1 power 1
    junction Gate minutes 1 capacity 100 delay 0
    """
  report = report_on(town, proposal, "--summary")
  expect rows_under(report, "Each added road alone")
    == ["New: WORSE", "Total travel time rises by 60.00 ± 0.01 minutes (6.98%)."]
  expect report == saved_report("junctions-at-road-ends")
}

test "a road with a new junction is more than one road, so it's judged alone too" with scenarios {
  town = """
    road West A -> Mid minutes 2 capacity 100 delay 0
    road East Mid -> Gate minutes 2 capacity 100 delay 0
    road Exit Gate -> B minutes 1 capacity 100 delay 0
    road Lane Farm -> Mid minutes 6 capacity 100 delay 0
    junction Gate minutes 3 capacity 100 delay 0
    trips A -> B 100
    trips Farm -> Mid 10
    """
  proposal = """
    road New Farm -> Mid minutes 2 capacity 100 delay 0
    junction Mid minutes 0.5 capacity 200 delay 1 power 1
    """
  report = report_on(town, proposal, "--summary")
  expect verdicts_with_rest(report) == ["New: BETTER"]
  expect verdicts_alone(report) == ["New: WORSE"]
  expect report == saved_report("road-with-new-junction")
}
