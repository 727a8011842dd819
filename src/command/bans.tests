// Bans on through traffic and on U-turns.
import server/scenarios
import ../main { report_on, report_on_town, rows_under, saved_report, section }

test "a ban on through traffic covers later roads, and spares trips that start or end there"
    with scenarios {
  town = """
    road Main A -> B minutes 10 capacity 100 delay 0
    road In A -> Estate minutes 1 capacity 100 delay 0
    road Out Estate -> B minutes 4 capacity 100 delay 0
    ban through at Estate
    trips A -> B 50
    trips A -> Estate 25
    trips Estate -> B 30
    """
  proposal = """
    road New Estate -> B minutes 2 capacity 100 delay 0
    allow In onto New at Estate
    """
  report = report_on(town, proposal, "--summary --routes")
  expect rows_under(report, "Routes after") == [
    "From To Trips Minutes Roads",
    "A B 50.0 10.00 Main",
    "A Estate 25.0 1.00 In",
    "Estate B 30.0 2.00 New",
  ]
  expect report == saved_report("through-ban-and-later-road")
}

test "lifting a ban on through traffic keeps the other bans, and a new one can cut trips off"
    with scenarios {
  town = """
    road One A -> P minutes 1 capacity 100 delay 0
    road Two P -> B minutes 1 capacity 100 delay 0
    road Three P -> C minutes 1 capacity 100 delay 0
    road Four A -> Q minutes 2 capacity 100 delay 0
    road Five Q -> D minutes 2 capacity 100 delay 0
    road Slow A -> B minutes 6 capacity 100 delay 0
    road Slower A -> C minutes 7 capacity 100 delay 0
    ban One onto Three at P
    ban through at P
    trips A -> B 10
    trips A -> C 20
    trips A -> D 37
    trips A -> Q 5
    """
  proposal = """
    allow through at P
    ban through at Q
    """
  report = report_on(town, proposal, "--summary --routes")
  expect rows_under(report, "Routes after") == [
    "From To Trips Minutes Roads",
    "A B 10.0 2.00 One > Two",
    "A C 20.0 7.00 Slower",
    "A Q 5.0 2.00 Four",
  ]
  expect section(report, "Verdict") == [
    "Verdict: CUTS OFF 37 trips that had a route",
    "For the 35 trips with a route either way:",
    "Total travel time falls by 40.00 ± 0.01 minutes (19.05%).",
  ]
  expect report == saved_report("through-ban-moved")
}

test "a lifted ban on through traffic opens just the turns of a road that's judged alone"
    with scenarios {
  town = """
    road In A -> Gate minutes 1 capacity 10 delay 0
    road Out Gate -> B minutes 4 capacity 10 delay 0
    road Lane Gate -> D minutes 1 capacity 10 delay 0
    road Slow A -> B minutes 20 capacity 10 delay 0
    road Long A -> D minutes 9 capacity 10 delay 0
    trips A -> B 4
    trips A -> D 2
    ban through at Gate
    """
  proposal = """
    road New Gate -> B minutes 2 capacity 10 delay 0
    allow through at Gate
    """
  report = report_on(town, proposal, "--summary")
  expect rows_under(report, "Each added road alone")
    == ["New: BETTER", "Total travel time falls by 68.00 ± 0.01 minutes (69.39%)."]
  expect report == saved_report("through-ban-lifted-alone")
}

test "a new ban on through traffic closes just the turns of a road that's judged alone"
    with scenarios {
  town = """
    road In A -> Gate minutes 1 capacity 10 delay 0
    road Out Gate -> B minutes 4 capacity 10 delay 0
    road Lane Gate -> D minutes 1 capacity 10 delay 0
    road Slow A -> B minutes 20 capacity 10 delay 0
    road Long A -> D minutes 9 capacity 10 delay 0
    trips A -> B 4
    trips A -> D 2
    """
  proposal = """
    road New Gate -> B minutes 2 capacity 10 delay 0
    ban through at Gate
    """
  report = report_on(town, proposal, "--summary")
  expect rows_under(report, "Each added road alone") == [
    "New: INCONCLUSIVE",
    "The change of 0.00 ± 0.01 minutes is within the solver's error: inconclusive.",
  ]
  expect report == saved_report("through-ban-added-alone")
}

test "the last line that covers a U-turn decides" with scenarios {
  town = """
    ban u-turns
    road In A -> Cross minutes 1 capacity 100 delay 0
    road Out Cross -> B minutes 1 capacity 100 delay 0
    road Near Cross <-> P minutes 1 capacity 100 delay 0
    road Mid Cross <-> Q minutes 2 capacity 100 delay 0
    road Far Cross <-> Circle minutes 3 capacity 100 delay 0
    ban In onto Out at Cross
    allow Near onto Near at P
    ban u-turns at P
    allow u-turns at Circle
    trips A -> B 40
    """
  proposal = """
    allow Mid onto Mid at Q
    """
  report = report_on(town, proposal, "--summary --routes")
  expect rows_under(report, "Routes before")
    == ["From To Trips Minutes Roads", "A B 40.0 8.00 In > Far > Far > Out"]
  expect rows_under(report, "Routes after")
    == ["From To Trips Minutes Roads", "A B 40.0 6.00 In > Mid > Mid > Out"]
  expect report == saved_report("u-turns")
}

test "bans, closures and junctions hold when the search runs backward from a center"
    with scenarios {
  var town = ""
  for n in 1..=30 {
    town.add("road R{n} P{n} <-> P{n - 1} minutes 1 capacity 10 delay 0\n")
  }

  town += """
    road Ring P20 -> P0 minutes 25 capacity 10 delay 0
    ban R21 onto R20 at P20
    ban u-turns
    junction P5 minutes 2 capacity 10 delay 0
    close R30 from P30

    """
  for n in 1..=30 { town.add("trips P{n} -> P0 1\n") }
  report = report_on_town(town, "--summary")
  expect rows_under(report, "Trips with no possible") == ["From To Trips", "P30 P0 1"]
  expect rows_under(report, "Totals").has("Total travel time 510.00 ± 0.01")
  expect report == saved_report("trips-into-center")
}
