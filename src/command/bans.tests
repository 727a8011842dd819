// Bans on through traffic and on U-turns.
import server/scenarios
import ../main { report_on, rows_under, saved_report, section }

test "a ban on through traffic covers later roads, and spares trips that start or end there"
    with scenarios {
  town = """
    road Main A -> B minutes 10 capacity 100 delay 0
    road In A -> Estate minutes 1 capacity 100 delay 0
    road Out Estate -> B minutes 4 capacity 100 delay 0
    ban through at Estate
    trips A -> B 50
    trips A -> Estate 25
    trips Estate -> B 30
    """
  proposal = """
    road New Estate -> B minutes 2 capacity 100 delay 0
    allow In onto New at Estate
    """
  report = report_on(town, proposal, "--summary --routes")
  expect rows_under(report, "Routes after") == [
    "From To Trips Minutes Roads",
    "A B 50.0 10.00 Main",
    "A Estate 25.0 1.00 In",
    "Estate B 30.0 2.00 New",
  ]
  expect report == saved_report("through-ban-and-later-road")
}

test "lifting a ban on through traffic keeps the other bans, and a new one can cut trips off"
    with scenarios {
  town = """
    road One A -> P minutes 1 capacity 100 delay 0
    road Two P -> B minutes 1 capacity 100 delay 0
    road Three P -> C minutes 1 capacity 100 delay 0
    road Four A -> Q minutes 2 capacity 100 delay 0
    road Five Q -> D minutes 2 capacity 100 delay 0
    road Slow A -> B minutes 6 capacity 100 delay 0
    road Slower A -> C minutes 7 capacity 100 delay 0
    ban One onto Three at P
    ban through at P
    trips A -> B 10
    trips A -> C 20
    trips A -> D 37
    trips A -> Q 5
    """
  proposal = """
    allow through at P
    ban through at Q
    """
  report = report_on(town, proposal, "--summary --routes")
  expect rows_under(report, "Routes after") == [
    "From To Trips Minutes Roads",
    "A B 10.0 2.00 One > Two",
    "A C 20.0 7.00 Slower",
    "A Q 5.0 2.00 Four",
  ]
  expect section(report, "Verdict") == [
    "Verdict: CUTS OFF 37 trips that had a route",
    "For the 35 trips with a route either way:",
    "Total travel time falls by 40.00 ± 0.01 minutes (19.05%).",
  ]
  expect report == saved_report("through-ban-moved")
}

test "the last line that covers a U-turn decides" with scenarios {
  town = """
    ban u-turns
    road In A -> Cross minutes 1 capacity 100 delay 0
    road Out Cross -> B minutes 1 capacity 100 delay 0
    road Near Cross <-> P minutes 1 capacity 100 delay 0
    road Mid Cross <-> Q minutes 2 capacity 100 delay 0
    road Far Cross <-> Circle minutes 3 capacity 100 delay 0
    ban In onto Out at Cross
    allow Near onto Near at P
    ban u-turns at P
    allow u-turns at Circle
    trips A -> B 40
    """
  proposal = """
    allow Mid onto Mid at Q
    """
  report = report_on(town, proposal, "--summary --routes")
  expect rows_under(report, "Routes before")
    == ["From To Trips Minutes Roads", "A B 40.0 8.00 In > Far > Far > Out"]
  expect rows_under(report, "Routes after")
    == ["From To Trips Minutes Roads", "A B 40.0 6.00 In > Mid > Mid > Out"]
  expect report == saved_report("u-turns")
}
