// The journeys that --worse lists and counts.
import server/scenarios { run_command }
import ../main { report_on, rows_under, saved_report, section, with_proposal }
import ../samples { braess }

test "a road that helps overall makes some journeys worse" with scenarios {
  town = """
    road Ring Hill -> Quay minutes 20 capacity 10 delay 0
    road High Market -> Quay minutes 2 capacity 10 delay 1 power 1
    road Lane Mill -> Market minutes 1 capacity 10 delay 0
    trips Hill -> Quay 10
    trips Market -> Quay 4
    trips Mill -> Quay 6
    """
  proposal = """
    road Link Hill -> Market minutes 3 capacity 10 delay 0
    """
  report = report_on(town, proposal, "--worse 5")
  expect rows_under(report, "Journeys made worse") == [
    "From To Trips Before After Extra",
    "Mill Quay 6 4.00 5.00 6.00",
    "Market Quay 4 3.00 4.00 4.00",
    "In all: 2 journeys, 10 trips.",
  ]
  expect section(report, "Verdict")
    == ["Verdict: BETTER", "Total travel time falls by 120.00 ± 0.01 minutes (50.85%)."]
  expect report == saved_report("worse-despite-gain")
}

test "lost routes come before slower journeys, and the rows that are left out still count"
    with scenarios {
  town = """
    road North Mill -> Hill minutes 2 capacity 10 delay 0
    road East Mill -> Quay minutes 3 capacity 10 delay 0
    road West Mill -> Farm minutes 4 capacity 10 delay 0
    road Ford Mill -> Island minutes 5 capacity 10 delay 0
    road Track Island -> Point minutes 1 capacity 10 delay 0
    trips Mill -> Quay 2
    trips Mill -> Hill 8
    trips Mill -> Farm 1200
    trips Mill -> Island 1
    trips Mill -> Point 3
    """
  proposal = """
    change North minutes 4
    change East minutes 11
    change West minutes 5
    close Ford
    """
  report = report_on(town, proposal, "--summary --worse 10")
  expect rows_under(report, "Journeys made worse") == [
    "From To Trips Before After Extra",
    "Mill Point 3 6.00 no route -",
    "Mill Island 1 5.00 no route -",
    "Mill Farm 1,200 4.00 5.00 1,200.00",
    "Mill Quay 2 3.00 11.00 16.00",
    "Mill Hill 8 2.00 4.00 16.00",
    "In all: 5 journeys, 1,214 trips.",
  ]
  expect report == saved_report("worse-lost-routes")

  last_rows = """
    Mill  Quay        2    3.00     11.00     16.00
    Mill  Hill        8    2.00      4.00     16.00

    """
  expect report_on(town, proposal, "--summary --worse 3") == report.replace(last_rows, "")
}

test "one journey of one trip is worse, and those with no route today aren't" with scenarios {
  town = """
    road High Mill -> Market minutes 2 capacity 10 delay 0
    road Lane Market -> Quay minutes 3 capacity 10 delay 0
    trips Mill -> Quay 1
    trips Farm -> Quay 5
    trips Island -> Quay 7
    """
  proposal = """
    road Track Farm -> Market minutes 4 capacity 10 delay 0
    junction Market minutes 1 capacity 6 delay 1 power 1
    """
  report = report_on(town, proposal, "--summary --routes --worse 1")
  expect rows_under(report, "Journeys made worse") == [
    "From To Trips Before After Extra",
    "Mill Quay 1 5.00 7.00 2.00",
    "In all: 1 journey, 1 trip.",
  ]
  expect report == saved_report("worse-one-trip")
}

test "--worse says so if no journey is worse" with scenarios {
  town = """
    road High Mill -> Market minutes 5 capacity 10 delay 0
    trips Mill -> Market 4
    """
  proposal = """
    change High minutes 3
    """
  report = report_on(town, proposal, "--summary --worse 5")
  expect section(report, "No journey") == ["No journey was found to be worse."]
  expect report == saved_report("worse-none")
}

test "a rise that's within the error is counted as inconclusive" with scenarios {
  town = braess + "road Lane Farm -> Mill minutes 5 capacity 9\ntrips Farm -> Mill 3"
  (closure, line_above) =
    each(("", "No journey was found to be worse."), ("close Lane", "In all: 1 journey, 3 trips."))
  options = each("--worse 1", "--worse 9 --summary")
  with_proposal(town, "change NorthRing minutes 46\nchange SouthRing minutes 46\n{closure}", () => {
    report = run_command("town proposal --tolerance 0.5 {options}").stdout
    expect report.contains("\n{line_above}\nInconclusive rises: 1 journey, 4,000 trips.\n\nVerdict")
  })
}

test "a rise is inconclusive if the rounds run out before it's sure" with scenarios {
  town = """
    road One A -> B minutes 10 capacity 10 delay 10 power 1
    road Two A -> B minutes 12 capacity 10 delay 10 power 1
    trips A -> B 10
    """
  proposal = """
    change One minutes 11
    """
  report = report_on(town, proposal, "--summary --worse 1 --max-rounds 0")
  expect section(report, "No journey")
    == ["No journey was found to be worse.", "Inconclusive rises: 1 journey, 10 trips."]
  expect report == saved_report("worse-unsettled")
}

test "--worse needs a proposal, and a whole number from 1" with scenarios {
  town = "road High Mill -> Market minutes 5 capacity 10 delay 0\ntrips Mill -> Market 4\n"
  with_proposal(town, "change High minutes 3\n", () => {
    for arguments in [
      "town --worse 5",
      "missing --worse 5",
      "town proposal --worse 0",
      "town proposal --worse -1",
      "town proposal --worse 1.5",
      "town proposal --worse all",
      "town proposal --worse",
    ] {
      result = run_command(arguments)
      expect result.exit_code == 2 and result.stdout == ""
      expect result.stderr.lines()[0].contains("--worse")
    }
  })
}
