// The verdict on a whole proposal.
import server/scenarios
import ../main { expect_ending }
import ../samples { braess, shortcut }

test "a change that saves time is BETTER" with scenarios {
  expect_ending(braess + shortcut, "close Shortcut", [
    "Verdict: BETTER",
    "Total travel time falls by 60,000.00 ± 0.11 minutes (18.75%).",
  ])
}

test "a change that's smaller than the error is INCONCLUSIVE" with scenarios {
  expect_ending(braess, "change NorthRing minutes 44.99999", [
    "Verdict: INCONCLUSIVE",
    "The change of -0.02 ± 0.07 minutes is within the solver's error: inconclusive.",
  ])
}

test "a rise from next to nothing has no percentage" with scenarios {
  town = "road R A -> B minutes 1e-320 capacity 1 delay 0\ntrips A -> B 5"
  expect_ending(town, "change R minutes 100", ["Total travel time rises by 500.00 ± 0.01 minutes."])
}

test "a change that cuts everyone off has no times to compare" with scenarios {
  expect_ending(braess, "close NorthRing\nclose SouthRing", [
    "Verdict: CUTS OFF 4,000 trips that had a route",
  ])
}

test "a change that cuts some trips off and connects others gives both counts" with scenarios {
  town = braess + shortcut + "trips North -> South 1\ntrips Farm -> Home 2"
  expect_ending(town, "close Shortcut\nroad Lane Farm -> Home minutes 1 capacity 9", [
    "Verdict: CUTS OFF 1 trip that had a route",
    "It connects 2 trips that had none.",
    "For the 4,000 trips with a route either way:",
    "Total travel time falls by 60,000.00 ± 0.11 minutes (18.75%).",
  ])
}

test "a change that connects trips, and leaves the others alone, only CONNECTS" with scenarios {
  expect_ending(braess + "trips Farm -> Home 2", "road Lane Farm -> Home minutes 1 capacity 9", [
    "Verdict: CONNECTS 2 trips that had no route",
    "For the 4,000 trips with a route either way:",
    "The change of 0.00 ± 0.07 minutes is within the solver's error: inconclusive.",
  ])
}

test "a change that connects trips, and slows the others, is WORSE for the rest" with scenarios {
  expect_ending(braess + "trips North -> South 1", shortcut, [
    "Shortcut: CONNECTS 1 trip that would have no route without it, but WORSE for the rest",
    "For the 4,000 trips with a route either way:",
    "Total travel time rises by 60,000.00 ± 0.11 minutes (23.08%).",
    "",
    "Verdict: CONNECTS 1 trip that had no route, but WORSE for the rest",
    "For the 4,000 trips with a route either way:",
    "Total travel time rises by 60,000.00 ± 0.11 minutes (23.08%).",
  ])
}
