// Tests of the report's text. The first compare reports on random files with a plain model's. The
// rest have roads that slow down as they fill, so they check rules that need no model. The helpers
// are at the end.
import random
import ./curve { Curve }
import ./model { Rule, count_between, least_minutes, site_minutes }
import ./random_files { random_lines }
import ./samples
import ./solver { Limits }
import ./town { Demand }

const place_count = 4

// Random files, against the model

test "a report has the model's routes, stranded trips and verdicts" (seed: u32) {
  var rng = random.new(seed), today = Network.new(), rules = List<Rule>()
  for place in 0..place_count { _ = today.add_place("P{place}") }
  trip_lines = samples.random_demands(edit rng, today)
  var text = ""
  for line in trip_lines {
    text.add(
      random_lines(edit rng, edit today, edit rules)
        + "trips P{line.from} -> P{line.to} {line.trips}\n"
    )
  }

  var proposed = copy today
  proposal = random_lines(edit rng, edit proposed, edit rules)
  report = report_on(text, proposal)

  expect_routes(rows_under(report, "Routes before")[1..], today, trip_lines)
  expect_routes(rows_under(report, "Routes after")[1..], proposed, trip_lines)
  expect_junctions(report, today, proposed)
  stranded = rows_under(report, "Trips with no possible").filter(row => row[0].starts_with("P"))
  expect stranded.sorted() == model.stranded_rows(today, proposed, trip_lines)

  // Wherever the report says that trips had no route, that many really have none today.
  stranded_today = trip_lines
    .filter(line => least_minutes(today, line.from, line.to) is none)
    .sum(line => line.trips)
  for line in report.lines().filter(line => line.contains("had no route")) {
    expect line.words().filter_map(word => word.replace(",", "").to_int()) is [count]
      and count <= stranded_today
  }

  expect headlines_of(report) == model.headlines(today, proposed, trip_lines)
}

// With few roads today and many proposed, most of these have a group.
test "groups of added roads have the model's names, order and verdicts" (seed: u32) {
  var rng = random.new(seed), today = Network.new(), rules = List<Rule>()
  for place in 0..5 + rng.below(6) { _ = today.add_place("P{place}") }
  trip_lines = samples.random_demands(edit rng, today, :large)
  text = random_lines(edit rng, edit today, edit rules)
    + random_lines(edit rng, edit today, edit rules)
    + trip_lines.map(line => "trips P{line.from} -> P{line.to} {line.trips}\n").join("")
  var proposed = copy today, proposal = ""
  for _ in 0..5 {
    proposal.add(random_lines(edit rng, edit proposed, edit rules))
  }

  expect headlines_of(report_on(text, proposal)) == model.headlines(today, proposed, trip_lines)
}

test "the journeys made worse are the model's, for every limit" (seed: u32) {
  var rng = random.new(seed), today = Network.new(), rules = List<Rule>(), text = ""
  for place in 0..place_count { _ = today.add_place("P{place}") }
  for from in 0..place_count {
    text.add(random_lines(edit rng, edit today, edit rules))
    for to in 0..place_count { text.add("trips P{from} -> P{to} {rng.below(4)}\n") }  // Many tie.
  }

  var proposed = copy today
  proposal = random_lines(edit rng, edit proposed, edit rules)
  rows = model.worse_rows(rows_under(report_on(text, proposal), "Journeys (")[2..], today, proposed)
  count = rows.sum(row => row[2].to_int() else panic("it isn't a number"))
  for limit in 1..=rows.size + 1 {
    report = report_on(text, proposal, Detail { worse_rows: limit })
    listed = rows_under(report, "Journeys made worse").map(row => row.join(" "))
    expect report.contains("\n\nNo journey was found to be worse.\n\n") == rows.is_empty()
    expect listed.is_empty() == rows.is_empty()
    if rows.is_empty() { continue }
    expect listed[1..]
      == rows.first_items(limit).map(row => row.join(" "))
        + ["In all: {rows.size.with_noun("journey")} {count.with_noun("trip")}."]
  }
}

test "each new place that only one road touches gets a warning, and no other does" (seed: u32) {
  var rng = random.new(seed), today = Network.new(), rules = List<Rule>()
  for place in 0..8 { _ = today.add_place("P{place}") }  // The town's file names only some of them.
  line = Demand { from: rng.below(8), to: rng.below(8), trips: rng.below(3) }
  text = random_lines(edit rng, edit today, edit rules)
    + "trips P{line.from} -> P{line.to} {line.trips}\n"
  var proposed = copy today
  proposal = random_lines(edit rng, edit proposed, edit rules)
    + random_lines(edit rng, edit proposed, edit rules)
  expect report_on(text, proposal).lines().filter(said => said.starts_with("Warning")).join("\n")
    == model.spelling_warnings(today, proposed, [line]).join("\n")
}

// Few fastest routes need a U-turn, so this looks at every turn.
test "just the model's turns are banned, in a town and in a proposal" (seed: u32) {
  var rng = random.new(seed), expected = Network.new(), rules = List<Rule>(), text = ""
  for place in 0..place_count { _ = expected.add_place("P{place}") }
  for _ in 0..5 {
    proposal = random_lines(edit rng, edit expected, edit rules)
    network = town.parse(text).network_with(proposal)
    for id, link in expected.links {
      for next in expected.places[link.to].exits {
        expect network.bans(id, next) == link.banned_next.has(next)
      }
    }

    text.add(proposal)
  }
}

// Roads that slow down

test "--worse adds one section before the verdict, and changes nothing else" (
  seed: u32,
  detail: Detail,
) {
  var rng = random.new(seed)
  today = samples.random_network(edit rng)
  var proposed = copy today
  for id, link in today.links {
    if rng.chance(0.2) { proposed.set_open(id, not link.is_open) }
  }

  demands = samples.random_demands(edit rng, today)
  results = study.run(today, proposed, demands, Limits { max_rounds: rng.below(4) })
  var parts = write(results, detail).split_text("\n\n").list()
  if detail.worse_rows is not none {
    added = parts.remove(parts.size - 2)
    lines = added.lines().filter(line => not line.starts_with("Inconclusive rises: "))
    expect added.starts_with("Journeys made worse")
      or lines == ["No journey was found to be worse."]
  }

  expect parts.join("\n\n") == write(results, Detail { ..detail, worse_rows: none })
}

test "each journey that shows a longer time is counted once, as worse or as inconclusive" (
  seed: u32,
  detail: Detail,
) {
  var rng = random.new(seed)
  today = samples.random_network(edit rng)
  var proposed = copy today
  for id, link in today.links {
    if rng.chance(0.1) { proposed.set_open(id, not link.is_open) }
    minutes = link.curve.minutes + [0, 0.001, 0.005, 0.02, 3][rng.below(5)]
    proposed.set_curve(id, Curve { ..link.curve, minutes })
  }

  // A row is known by its places, so no two journeys may have the same ones.
  demands = Map.of(samples.random_demands(edit rng, today), line => ((line.from, line.to), line))
  results = study.run(today, proposed, demands.values(), Limits { max_rounds: rng.below(3) })
  whole = write(results, Detail { worse_rows: 99 })
  worse = rows_under(whole, "Journeys made worse").filter(row => row[0].starts_with("P"))
  unsure = rows_under(whole, "Journeys (")[2..].filter(row => {
    row[3].to_float() is some(before)
      and (row[4].to_float() else F64.infinity()) > before
      and not worse.any(listed => listed[..2] == row[..2])
  })

  var ending = "\n"
  ending += if worse.is_empty() {
    "No journey was found to be worse.\n"
  } else {
    "In all: {counts_in(worse)}.\n"
  }

  if not unsure.is_empty() { ending += "Inconclusive rises: {counts_in(unsure)}.\n" }
  report = write(results, Detail { ..detail, worse_rows: detail.worse_rows else 1 })
  expect report.contains("{ending}\nVerdict")
}

// In Braess's network a trip takes 65 minutes. A shortcut of less than 25 minutes draws drivers,
// and then it takes 90 less the shortcut's minutes, up to 80. So the answer is known without a
// solver.
test "a road or a chain that would harm today's town is flagged, whatever else is proposed" (
  seed: u32,
) {
  var rng = random.new(seed), text: Text = samples.braess, proposal = "", harmful = List<Text>()
  for number in 0..=rng.below(3) {
    minutes = 10 * rng.below(4)
    stops = ["North"] + List.filled_by(rng.below(4), stop => "M{number}_{stop}") + ["South"]
    var parts = List.filled_by(stops.size - 1, part => part)
    rng.shuffle(edit parts)
    var reopened = List<Text>(), built = List<Text>()
    for part in parts {
      name = "Cut{number}_{part}"
      settings = "minutes {if part == 0 { minutes } else { 0 }} capacity 1 delay 0"
      road = "road {name} {stops[part]} -> {stops[part + 1]} {settings}\n"
      if rng.chance(0.3) {
        text.add("{road}close {name}\n")
        proposal.add("open {name}\n")
        reopened.push(name)
      } else {
        proposal.add(road)
        built.push(name)
      }
    }

    if minutes < 25 { harmful.push((reopened + built).join(" + ")) }
  }

  for cover in [
    "road Bypass Home -> Work minutes 10 capacity 1 delay 0",
    "change NorthRing minutes 5",
    "change SouthBridge capacity 40000",
    "close NorthBridge",
    "ban NorthBridge onto NorthRing at North",
    "junction South minutes 30 capacity 4000",
  ] {
    if rng.chance(0.3) { proposal.add("{cover}\n") }
  }

  report = report_on(text, proposal)
  for name in harmful { expect report.contains("\n{name}: WORSE\n") }
}

test "every figure in a report is a number, however extreme the roads" (
  before: Curve,
  after: Curve,
) {
  var today = Network.new()
  (from, to) = (today.add_place("A"), today.add_place("B"))
  link = today.add_link("R", from, to, before)
  var proposed = copy today
  proposed.set_curve(link, after)
  for trips in [1, Int.max_value()] {
    results = study.run(today, proposed, [Demand { from, to, trips }], Limits {})
    report = write(results, Detail { has_routes: true, worse_rows: 1 })
    expect not report.contains("Infinity") and not report.contains("NaN")
  }
}

test "every figure in a report is a number when the most trips pass a junction twice" (
  curve: Curve,
) {
  today = town.parse("""
    road In A -> X minutes 1 capacity 1
    road Out X -> B minutes 1 capacity 1
    road Spur X <-> End minutes 1 capacity 1
    ban In onto Out at X
    trips A -> B {Int.max_value()}
    """)
  var proposed = copy today.network
  proposed.junctions[1] = curve
  results = study.run(today.network, proposed, today.demands(), Limits {})
  report = write(results, Detail { has_routes: true, worse_rows: 1 })
  expect not report.contains("Infinity") and not report.contains("NaN")
}

// Writing a report, and reading it back

fn report_on(text: Str, proposal: Str, detail: Detail = Detail { has_routes: true }) -> Text {
  write(samples.study_of(text, proposal), detail)
}

// Returns the warnings, and the first line of each verdict.
fn headlines_of(report: Str) -> List<Text> {
  report.lines().filter(line => line.has(':') and not line.starts_with(" ")).map(line => "{line}")
}

// Returns the words of each row in the section that has this title, if there's one.
fn rows_under(report: Str, title: Str) -> List<List<Text>> {
  found = report.split_text("\n\n").first_where(text => text.starts_with(title)) else return []
  found.lines()[1..].map(line => line.words().map(word => word.replace(",", "")))
}

fn counts_in(rows: [List<Text>]) -> Text {
  count = rows.sum(row => row[2].to_int() else panic("it isn't a number"))
  "{rows.size.with_noun("journey")}, {count.with_noun("trip")}"
}

fn expect_routes(rows: [List<Text>], network: Network, trip_lines: [Demand]) {
  for from in 0..place_count {
    for to in 0..place_count {
      least = least_minutes(network, from, to)
      listed = rows.filter(row => row[0] == "P{from}" and row[1] == "P{to}")
      routed = if least is none { 0 } else { count_between(trip_lines, from, to) }
      expect listed.sum(row => row[2].to_float() else panic("it isn't a number")) == F64(routed)
      for row in listed {
        route = links_along(network, from, row[4..].filter(word => word.starts_with("R")))
        expect samples.is_legal(network, from, to, route)
        minutes = samples.sites(network, route).sum(site => site_minutes(network)[site])
        expect minutes.to_int() == least and row[3].to_float() == minutes
      }
    }
  }
}

// Each junction's flow is just the passes that the printed routes make there.
fn expect_junctions(report: Str, today: Network, proposed: Network) {
  expect report.contains("Junctions") == not proposed.junctions.is_empty()
  if proposed.junctions.is_empty() { return }
  expect rows_under(report, "Junctions")[2..].map(row => row[..3].join(" "))
    == proposed.junctions.map((place, _) => {
      before = passes_cell(rows_under(report, "Routes before")[1..], today, place)
      "P{place} {before} {passes_cell(rows_under(report, "Routes after")[1..], proposed, place)}"
    })
}

fn passes_cell(rows: [List<Text>], network: Network, place: PlaceId) -> Text {
  if not network.junctions.has(place) { return "-" }
  var passes = 0.0
  for row in rows {
    from = row[0][1..].to_int() else panic("it isn't a place")
    trips = row[2].to_float() else panic("it isn't a number")
    for step, link in links_along(network, from, row[4..].filter(word => word.starts_with("R"))) {
      if step > 0 and network.links[link].from == place { passes += trips }
    }
  }

  passes.to_fixed(1)
}

fn links_along(network: Network, from: PlaceId, names: [Text]) -> List<LinkId> {
  var place = from, route = List<LinkId>()
  for name in names {
    id = network.links.find_where(link => link.road == name and link.from == place)
      else panic("the roads don't meet")
    route.push(id)
    place = network.links[id].to
  }

  route
}
