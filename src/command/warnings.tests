// The warnings about misspelled places, and about traffic that hasn't settled.
import server/scenarios { CommandResult, run_command }
import ../main { expect_report, lines_of, with_proposal, with_town }
import ../samples { braess, shortcut }

test "a misspelled place gets a warning" with scenarios {
  town = """
    road Old Orchard <-> Quay minutes 20 capacity 100 delay 0
    trips Orchard -> Quay 100
    """
  proposal = `road "New Bridge" Orchard <-> Qauy minutes 7 capacity 100 delay 0`
  expected = """
    Every trip has a route.

    Totals (times in minutes)
                                                 before                       after
    Trips with a route                              100                         100
    Trips with no route                               0                           0
    Total travel time                   2,000.00 ± 0.01             2,000.00 ± 0.01
    With ideal routing                  2,000.00 ± 0.01             2,000.00 ± 0.01
    Lost to selfish routing  inconclusive (0.00 ± 0.01)  inconclusive (0.00 ± 0.01)

    Warning: "Qauy" is a new place that only "New Bridge" touches. Is it misspelled?

    Each added road, with the rest of the proposal in place
    New Bridge: INCONCLUSIVE
      The change of 0.00 ± 0.01 minutes is within the solver's error: inconclusive.

    Verdict: INCONCLUSIVE
      The change of 0.00 ± 0.01 minutes is within the solver's error: inconclusive.

    """
  expect_report(town, proposal, "--summary", expected)
}

test "a summary has every warning, in order" with scenarios {
  town = """
    road One A -> B minutes 10 capacity 10 delay 10 power 1
    road Two A -> B minutes 12 capacity 10 delay 10 power 1
    trips A -> B 10
    """
  proposal = """
    road Three A -> B minutes 11 capacity 10 delay 10 power 1
    road Stub Y -> X minutes 1 capacity 100 delay 0
    """
  expected = """
    Every trip has a route.

    Totals (times in minutes)
                                                   before                         after
    Trips with a route                                 10                            10
    Trips with no route                                 0                             0
    Total travel time                     200.00 ± 169.45               200.00 ± 184.88
    With ideal routing                    200.00 ± 180.01               200.00 ± 190.01
    Lost to selfish routing  inconclusive (0.00 ± 349.45)  inconclusive (0.00 ± 374.88)

    Warning: "Y" is a new place that only "Stub" touches. Is it misspelled?
    Warning: "X" is a new place that only "Stub" touches. Is it misspelled?

    Warning: traffic before the change hadn't settled when the rounds ran out.
    Warning: ideal routing before the change hadn't settled when the rounds ran out.
    Warning: traffic after the change hadn't settled when the rounds ran out.
    Warning: ideal routing after the change hadn't settled when the rounds ran out.
    Warning: traffic without Three hadn't settled when the rounds ran out.
    Warning: traffic without Stub hadn't settled when the rounds ran out.
    Warning: traffic with Three alone hadn't settled when the rounds ran out.
    Warning: traffic with Stub alone hadn't settled when the rounds ran out.
    The errors that are shown allow for that. A larger --max-rounds may narrow them.

    Each added road, with the rest of the proposal in place
    Three: INCONCLUSIVE
      The change of 0.00 ± 354.32 minutes is within the solver's error: inconclusive.
    Stub: INCONCLUSIVE
      The change of 0.00 ± 369.75 minutes is within the solver's error: inconclusive.

    Each added road alone, in today's town
    Three: INCONCLUSIVE
      The change of 0.00 ± 354.32 minutes is within the solver's error: inconclusive.
    Stub: INCONCLUSIVE
      The change of 0.00 ± 338.90 minutes is within the solver's error: inconclusive.

    Verdict: INCONCLUSIVE
      The change of 0.00 ± 354.32 minutes is within the solver's error: inconclusive.

    """
  expect_report(town, proposal, "--summary --max-rounds 0", expected)
}

test "a warning names each solution that didn't settle" with scenarios {
  options = each("", " --summary") + each("", " --routes")
  with_proposal(braess, shortcut, () => {
    expect lines_of("town proposal --max-rounds 0{options}")
        .filter(line => line.starts_with("Warning"))
      == [
        "Warning: traffic before the change hadn't settled when the rounds ran out.",
        "Warning: ideal routing before the change hadn't settled when the rounds ran out.",
        "Warning: ideal routing after the change hadn't settled when the rounds ran out.",
        "Warning: traffic without Shortcut hadn't settled when the rounds ran out.",
      ]
  })
}

test "there's a warning if only the traffic with a road alone didn't settle" with scenarios {
  options = each("", " --summary") + each("", " --routes")
  town = "road Old A -> B minutes 20 capacity 10 delay 0\ntrips A -> B 10"
  proposal = """
    road Narrow A -> B minutes 10 capacity 10 delay 20 power 1
    change Old minutes 5
    """
  with_proposal(town, proposal, () => {
    lines = lines_of("town proposal --max-rounds 0{options}")
    expect lines.filter(line => line.starts_with("Warning"))
      == ["Warning: traffic with Narrow alone hadn't settled when the rounds ran out."]
  })
}

test "there's a warning if only the traffic with a group alone didn't settle" with scenarios {
  town = "road Old A -> B minutes 20 capacity 10 delay 0\ntrips A -> B 10"
  proposal = """
    road Narrow A -> M minutes 10 capacity 10 delay 20 power 1
    road Wide M -> B minutes 0 capacity 10
    change Old minutes 5
    """
  with_proposal(town, proposal, () => {
    expect lines_of("town proposal --max-rounds 0").filter(line => line.starts_with("Warning"))
      == ["Warning: traffic with Narrow + Wide alone hadn't settled when the rounds ran out."]
  })
}

test "a run that stops early warns, unless that's within the tolerance" with scenarios {
  with_town(braess, () => {
    warning = "Warning: traffic hadn't settled when the rounds ran out."
    expect lines_of("town --max-rounds 0").has(warning)
    expect not lines_of("town --max-rounds 0 --tolerance 0.5").has(warning)
    expect not lines_of("town").any(line => line.starts_with("Warning"))
  })
}

test "a nearly empty pair of roads settles, with no warning" with scenarios {
  town = """
    road Gate Yard -> Street minutes 0 capacity 100 delay 10 power 1
    road Ramp Yard -> Street minutes 0 capacity 1000 delay 1
    road Main Home -> Work minutes 10 capacity 10 delay 0
    trips Yard -> Street 2
    trips Home -> Work 3
    """
  expected = """
    Roads (flow and ideal flow in trips, delay in minutes)
    Road  From  To      Flow  Load  Delay  Ideal
    Gate  Yard  Street   0.0    0%   0.00    0.0
    Ramp  Yard  Street   2.0    0%   0.00    2.0
    Main  Home  Work     3.0   30%   0.00    3.0

    Journeys (average minutes per trip)
    From  To      Trips   Time  Ideal
    Yard  Street      2   0.00   0.00
    Home  Work        3  10.00  10.00

    Every trip has a route.

    Totals (times in minutes)
    Trips with a route                                5
    Trips with no route                               0
    Total travel time                      30.00 ± 0.01
    With ideal routing                     30.00 ± 0.01
    Lost to selfish routing  inconclusive (0.00 ± 0.01)

    """
  with_town(town, () => expect run_command("town") == CommandResult { stdout: expected })
}
