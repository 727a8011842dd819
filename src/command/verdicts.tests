// The verdict on a whole proposal.
import server/scenarios
import ../main {
  expect_ending, report_on, saved_report, section, verdicts_alone, verdicts_with_rest,
}
import ../samples { braess, shortcut }

test "a change that saves time is BETTER" with scenarios {
  expect_ending(braess + shortcut, "close Shortcut", [
    "Verdict: BETTER",
    "Total travel time falls by 60,000.00 ± 0.11 minutes (18.75%).",
  ])
}

test "a change that's smaller than the error is INCONCLUSIVE" with scenarios {
  expect_ending(braess, "change NorthRing minutes 44.99999", [
    "Verdict: INCONCLUSIVE",
    "The change of -0.02 ± 0.07 minutes is within the solver's error: inconclusive.",
  ])
}

test "a rise from next to nothing has no percentage" with scenarios {
  town = "road R A -> B minutes 1e-320 capacity 1 delay 0\ntrips A -> B 5"
  expect_ending(town, "change R minutes 100", ["Total travel time rises by 500.00 ± 0.01 minutes."])
}

test "a change that cuts everyone off has no times to compare" with scenarios {
  expect_ending(braess, "close NorthRing\nclose SouthRing", [
    "Verdict: CUTS OFF 4,000 trips that had a route",
  ])
}

test "a change that cuts some trips off and connects others gives both counts" with scenarios {
  town = braess + shortcut + "trips North -> South 1\ntrips Farm -> Home 2"
  expect_ending(town, "close Shortcut\nroad Lane Farm -> Home minutes 1 capacity 9", [
    "Verdict: CUTS OFF 1 trip that had a route",
    "It connects 2 trips that had none.",
    "For the 4,000 trips with a route either way:",
    "Total travel time falls by 60,000.00 ± 0.11 minutes (18.75%).",
  ])
}

test "a change that connects trips, and leaves the others alone, only CONNECTS" with scenarios {
  expect_ending(braess + "trips Farm -> Home 2", "road Lane Farm -> Home minutes 1 capacity 9", [
    "Verdict: CONNECTS 2 trips that had no route",
    "For the 4,000 trips with a route either way:",
    "The change of 0.00 ± 0.07 minutes is within the solver's error: inconclusive.",
  ])
}

test "a change that connects trips, and slows the others, is WORSE for the rest" with scenarios {
  expect_ending(braess + "trips North -> South 1", shortcut, [
    "Shortcut: CONNECTS 1 trip that would have no route without it, but WORSE for the rest",
    "For the 4,000 trips with a route either way:",
    "Total travel time rises by 60,000.00 ± 0.11 minutes (23.08%).",
    "",
    "Verdict: CONNECTS 1 trip that had no route, but WORSE for the rest",
    "For the 4,000 trips with a route either way:",
    "Total travel time rises by 60,000.00 ± 0.11 minutes (23.08%).",
  ])
}

test "a road can connect trips in a proposal that cuts others off" with scenarios {
  town = """
    road High Mill -> Quay minutes 5 capacity 10 delay 0
    road Ford Mill -> Isle minutes 2 capacity 10 delay 0
    trips Mill -> Quay 4
    trips Mill -> Isle 1
    trips Farm -> Quay 3
    """
  proposal = """
    road Track Farm -> Mill minutes 1 capacity 10 delay 0
    close Ford
    change High minutes 4
    """
  report = report_on(town, proposal, "--summary")
  expect verdicts_with_rest(report)
    == ["Track: CONNECTS 3 trips that would have no route without it"]
  expect verdicts_alone(report) == ["Track: CONNECTS 3 trips that had no route"]
  expect section(report, "Verdict") == [
    "Verdict: CUTS OFF 1 trip that had a route",
    "It connects 3 trips that had none.",
    "For the 4 trips with a route either way:",
    "Total travel time falls by 4.00 ± 0.01 minutes (20.00%).",
  ]
  expect report == saved_report("connects-and-cuts-off")
}
