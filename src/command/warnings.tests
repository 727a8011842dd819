// The warnings about misspelled places, and about traffic that hasn't settled.
import server/scenarios
import ../main {
  lines_of, report_on, report_on_town, saved_report, section, with_proposal, with_town,
}
import ../samples { braess, shortcut }

test "a misspelled place gets a warning" with scenarios {
  town = """
    road Old Orchard <-> Quay minutes 20 capacity 100 delay 0
    trips Orchard -> Quay 100
    """
  proposal = `road "New Bridge" Orchard <-> Qauy minutes 7 capacity 100 delay 0`
  report = report_on(town, proposal, "--summary")
  expect section(report, "Warning")
    == [`Warning: "Qauy" is a new place that only "New Bridge" touches. Is it misspelled?`]
  expect report == saved_report("misspelled-place")
}

test "a summary has every warning, in order" with scenarios {
  town = """
    road One A -> B minutes 10 capacity 10 delay 10 power 1
    road Two A -> B minutes 12 capacity 10 delay 10 power 1
    trips A -> B 10
    """
  proposal = """
    road Three A -> B minutes 11 capacity 10 delay 10 power 1
    road Stub Y -> X minutes 1 capacity 100 delay 0
    """
  report = report_on(town, proposal, "--summary --max-rounds 0")
  expect report.lines().filter(line => line.starts_with("Warning")) == [
    `Warning: "Y" is a new place that only "Stub" touches. Is it misspelled?`,
    `Warning: "X" is a new place that only "Stub" touches. Is it misspelled?`,
    "Warning: traffic before the change hadn't settled when the rounds ran out.",
    "Warning: ideal routing before the change hadn't settled when the rounds ran out.",
    "Warning: traffic after the change hadn't settled when the rounds ran out.",
    "Warning: ideal routing after the change hadn't settled when the rounds ran out.",
    "Warning: traffic without Three hadn't settled when the rounds ran out.",
    "Warning: traffic without Stub hadn't settled when the rounds ran out.",
    "Warning: traffic with Three alone hadn't settled when the rounds ran out.",
    "Warning: traffic with Stub alone hadn't settled when the rounds ran out.",
  ]
  expect report == saved_report("every-warning")
}

test "a warning names each solution that didn't settle" with scenarios {
  options = each("", " --summary") + each("", " --routes")
  with_proposal(braess, shortcut, () => {
    expect lines_of("town proposal --max-rounds 0{options}")
        .filter(line => line.starts_with("Warning"))
      == [
        "Warning: traffic before the change hadn't settled when the rounds ran out.",
        "Warning: ideal routing before the change hadn't settled when the rounds ran out.",
        "Warning: ideal routing after the change hadn't settled when the rounds ran out.",
        "Warning: traffic without Shortcut hadn't settled when the rounds ran out.",
      ]
  })
}

test "there's a warning if only the traffic with a road alone didn't settle" with scenarios {
  options = each("", " --summary") + each("", " --routes")
  town = "road Old A -> B minutes 20 capacity 10 delay 0\ntrips A -> B 10"
  proposal = """
    road Narrow A -> B minutes 10 capacity 10 delay 20 power 1
    change Old minutes 5
    """
  with_proposal(town, proposal, () => {
    lines = lines_of("town proposal --max-rounds 0{options}")
    expect lines.filter(line => line.starts_with("Warning"))
      == ["Warning: traffic with Narrow alone hadn't settled when the rounds ran out."]
  })
}

test "there's a warning if only the traffic with a group alone didn't settle" with scenarios {
  town = "road Old A -> B minutes 20 capacity 10 delay 0\ntrips A -> B 10"
  proposal = """
    road Narrow A -> M minutes 10 capacity 10 delay 20 power 1
    road Wide M -> B minutes 0 capacity 10
    change Old minutes 5
    """
  with_proposal(town, proposal, () => {
    expect lines_of("town proposal --max-rounds 0").filter(line => line.starts_with("Warning"))
      == ["Warning: traffic with Narrow + Wide alone hadn't settled when the rounds ran out."]
  })
}

test "a run that stops early warns, unless that's within the tolerance" with scenarios {
  with_town(braess, () => {
    warning = "Warning: traffic hadn't settled when the rounds ran out."
    expect lines_of("town --max-rounds 0").has(warning)
    expect not lines_of("town --max-rounds 0 --tolerance 0.5").has(warning)
    expect not lines_of("town").any(line => line.starts_with("Warning"))
  })
}

test "a nearly empty pair of roads settles, with no warning" with scenarios {
  town = """
    road Gate Yard -> Street minutes 0 capacity 100 delay 10 power 1
    road Ramp Yard -> Street minutes 0 capacity 1000 delay 1
    road Main Home -> Work minutes 10 capacity 10 delay 0
    trips Yard -> Street 2
    trips Home -> Work 3
    """
  report = report_on_town(town)
  expect not report.contains("Warning")
  expect report == saved_report("nearly-empty-roads")
}
