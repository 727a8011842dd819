// These tests go from the text of random files to the text of their report, and compare that with a
// plain model. No road in it slows down, so it only needs a search, and its times are exact.
import random
import ./curve { Curve }
import ./samples
import ./solver { Limits }
import ./town { Demand }

const place_count = 4

fn report_on(text: Str, proposal: Str, detail: Detail = Detail { has_routes: true }) -> Text {
  write(samples.study_of(text, proposal), detail)
}

test "a report has the model's routes, stranded trips and verdicts" (seed: u32) {
  var rng = random.new(seed), today = Network.new(), rules = List<Rule>()
  for place in 0..place_count { _ = today.add_place("P{place}") }
  trip_lines = samples.random_demands(edit rng, today)
  var text = ""
  for line in trip_lines {
    text.add(
      random_lines(edit rng, edit today, edit rules)
        + "trips P{line.from} -> P{line.to} {line.trips}\n"
    )
  }

  var proposed = copy today
  proposal = random_lines(edit rng, edit proposed, edit rules)
  report = report_on(text, proposal)

  expect_routes(rows_under(report, "Routes before")[1..], today, trip_lines)
  expect_routes(rows_under(report, "Routes after")[1..], proposed, trip_lines)
  expect_junctions(report, today, proposed)
  stranded = rows_under(report, "Trips with no possible").filter(row => row[0].starts_with("P"))
  expect stranded.sorted() == stranded_rows(today, proposed, trip_lines)

  // Wherever the report says that trips had no route, that many really have none today.
  stranded_today = trip_lines
    .filter(line => least_minutes(today, line.from, line.to) is none)
    .sum(line => line.trips)
  for line in report.lines().filter(line => line.contains("had no route")) {
    expect line.words().filter_map(word => word.replace(",", "").to_int()) is [count]
      and count <= stranded_today
  }

  expect headlines_of(report)
    == plain_warnings(today, proposed, trip_lines) + plain_verdicts(today, proposed, trip_lines)
}

// With few roads today and many proposed, most of these have a group.
test "groups of added roads have the model's names, order and verdicts" (seed: u32) {
  var rng = random.new(seed), today = Network.new(), rules = List<Rule>()
  for place in 0..5 + rng.below(6) { _ = today.add_place("P{place}") }
  trip_lines = samples.random_demands(edit rng, today, :large)
  text = random_lines(edit rng, edit today, edit rules)
    + random_lines(edit rng, edit today, edit rules)
    + trip_lines.map(line => "trips P{line.from} -> P{line.to} {line.trips}\n").join("")
  var proposed = copy today, proposal = ""
  for _ in 0..5 {
    proposal.add(random_lines(edit rng, edit proposed, edit rules))
  }

  expect headlines_of(report_on(text, proposal))
    == plain_warnings(today, proposed, trip_lines) + plain_verdicts(today, proposed, trip_lines)
}

test "the journeys made worse are the model's, for every limit" (seed: u32) {
  var rng = random.new(seed), today = Network.new(), rules = List<Rule>(), text = ""
  for place in 0..place_count { _ = today.add_place("P{place}") }
  for from in 0..place_count {
    text.add(random_lines(edit rng, edit today, edit rules))
    for to in 0..place_count { text.add("trips P{from} -> P{to} {rng.below(4)}\n") }  // Many tie.
  }

  var proposed = copy today
  proposal = random_lines(edit rng, edit proposed, edit rules)
  rows = plain_worse_rows(rows_under(report_on(text, proposal), "Journeys (")[2..], today, proposed)
  count = rows.sum(row => row[2].to_int() else panic("it isn't a number"))
  for limit in 1..=rows.size + 1 {
    report = report_on(text, proposal, Detail { worse_rows: limit })
    listed = rows_under(report, "Journeys made worse").map(row => row.join(" "))
    expect report.contains("\n\nNo journey was found to be worse.\n\n") == rows.is_empty()
    expect listed.is_empty() == rows.is_empty()
    if rows.is_empty() { continue }
    expect listed[1..]
      == rows.first_items(limit).map(row => row.join(" "))
        + ["In all: {rows.size.with_noun("journey")} {count.with_noun("trip")}."]
  }
}

test "--worse adds one section before the verdict, and changes nothing else" (
  seed: u32,
  detail: Detail,
) {
  var rng = random.new(seed)
  today = samples.random_network(edit rng)
  var proposed = copy today
  for id, link in today.links {
    if rng.chance(0.2) { proposed.set_open(id, not link.is_open) }
  }

  demands = samples.random_demands(edit rng, today)
  results = study.run(today, proposed, demands, Limits { max_rounds: rng.below(4) })
  var parts = write(results, detail).split_text("\n\n").list()
  if detail.worse_rows is not none {
    added = parts.remove(parts.size - 2)
    lines = added.lines().filter(line => not line.starts_with("Inconclusive rises: "))
    expect added.starts_with("Journeys made worse")
      or lines == ["No journey was found to be worse."]
  }

  expect parts.join("\n\n") == write(results, Detail { ..detail, worse_rows: none })
}

test "each journey that shows a longer time is counted once, as worse or as inconclusive" (
  seed: u32,
  detail: Detail,
) {
  var rng = random.new(seed)
  today = samples.random_network(edit rng)
  var proposed = copy today
  for id, link in today.links {
    if rng.chance(0.1) { proposed.set_open(id, not link.is_open) }
    minutes = link.curve.minutes + [0, 0.001, 0.005, 0.02, 3][rng.below(5)]
    proposed.set_curve(id, Curve { ..link.curve, minutes })
  }

  // A row is known by its places, so no two journeys may have the same ones.
  demands = Map.of(samples.random_demands(edit rng, today), line => ((line.from, line.to), line))
  results = study.run(today, proposed, demands.values(), Limits { max_rounds: rng.below(3) })
  whole = write(results, Detail { worse_rows: 99 })
  worse = rows_under(whole, "Journeys made worse").filter(row => row[0].starts_with("P"))
  unsure = rows_under(whole, "Journeys (")[2..].filter(row => {
    row[3].to_float() is some(before)
      and (row[4].to_float() else F64.infinity()) > before
      and not worse.any(listed => listed[..2] == row[..2])
  })

  var ending = "\n"
  ending += if worse.is_empty() {
    "No journey was found to be worse.\n"
  } else {
    "In all: {plain_counts(worse)}.\n"
  }

  if not unsure.is_empty() { ending += "Inconclusive rises: {plain_counts(unsure)}.\n" }
  report = write(results, Detail { ..detail, worse_rows: detail.worse_rows else 1 })
  expect report.contains("{ending}\nVerdict")
}

fn plain_counts(rows: [List<Text>]) -> Text {
  count = rows.sum(row => row[2].to_int() else panic("it isn't a number"))
  "{rows.size.with_noun("journey")}, {count.with_noun("trip")}"
}

// Few fastest routes need a U-turn, so this looks at every turn.
test "just the model's turns are banned, in a town and in a proposal" (seed: u32) {
  var rng = random.new(seed), model = Network.new(), rules = List<Rule>(), text = ""
  for place in 0..place_count { _ = model.add_place("P{place}") }
  for _ in 0..5 {
    proposal = random_lines(edit rng, edit model, edit rules)
    network = town.parse(text).network_with(proposal)
    for id, link in model.links {
      for next in model.places[link.to].exits {
        expect network.bans(id, next) == link.banned_next.has(next)
      }
    }

    text.add(proposal)
  }
}

test "each new place that only one road touches gets a warning, and no other does" (seed: u32) {
  var rng = random.new(seed), today = Network.new(), rules = List<Rule>()
  for place in 0..8 { _ = today.add_place("P{place}") }  // The town's file names only some of them.
  line = Demand { from: rng.below(8), to: rng.below(8), trips: rng.below(3) }
  text = random_lines(edit rng, edit today, edit rules)
    + "trips P{line.from} -> P{line.to} {line.trips}\n"
  var proposed = copy today
  proposal = random_lines(edit rng, edit proposed, edit rules)
    + random_lines(edit rng, edit proposed, edit rules)
  expect report_on(text, proposal).lines().filter(said => said.starts_with("Warning")).join("\n")
    == plain_warnings(today, proposed, [line]).join("\n")
}

// In Braess's network a trip takes 65 minutes. A shortcut of less than 25 minutes draws drivers,
// and then it takes 90 less the shortcut's minutes, up to 80. So the answer is known without a
// solver.
test "a road or a chain that would harm today's town is flagged, whatever else is proposed" (
  seed: u32,
) {
  var rng = random.new(seed), text: Text = samples.braess, proposal = "", harmful = List<Text>()
  for number in 0..=rng.below(3) {
    minutes = 10 * rng.below(4)
    stops = ["North"] + List.filled_by(rng.below(4), stop => "M{number}_{stop}") + ["South"]
    var parts = List.filled_by(stops.size - 1, part => part)
    rng.shuffle(edit parts)
    var reopened = List<Text>(), built = List<Text>()
    for part in parts {
      name = "Cut{number}_{part}"
      settings = "minutes {if part == 0 { minutes } else { 0 }} capacity 1 delay 0"
      road = "road {name} {stops[part]} -> {stops[part + 1]} {settings}\n"
      if rng.chance(0.3) {
        text.add("{road}close {name}\n")
        proposal.add("open {name}\n")
        reopened.push(name)
      } else {
        proposal.add(road)
        built.push(name)
      }
    }

    if minutes < 25 { harmful.push((reopened + built).join(" + ")) }
  }

  for cover in [
    "road Bypass Home -> Work minutes 10 capacity 1 delay 0",
    "change NorthRing minutes 5",
    "change SouthBridge capacity 40000",
    "close NorthBridge",
    "ban NorthBridge onto NorthRing at North",
    "junction South minutes 30 capacity 4000",
  ] {
    if rng.chance(0.3) { proposal.add("{cover}\n") }
  }

  report = report_on(text, proposal)
  for name in harmful { expect report.contains("\n{name}: WORSE\n") }
}

test "every figure in a report is a number, however extreme the roads" (
  before: Curve,
  after: Curve,
) {
  var today = Network.new()
  (from, to) = (today.add_place("A"), today.add_place("B"))
  link = today.add_link("R", from, to, before)
  var proposed = copy today
  proposed.set_curve(link, after)
  for trips in [1, Int.max_value()] {
    results = study.run(today, proposed, [Demand { from, to, trips }], Limits {})
    report = write(results, Detail { has_routes: true, worse_rows: 1 })
    expect not report.contains("Infinity") and not report.contains("NaN")
  }
}

test "every figure in a report is a number when the most trips pass a junction twice" (
  curve: Curve,
) {
  today = town.parse("""
    road In A -> X minutes 1 capacity 1
    road Out X -> B minutes 1 capacity 1
    road Spur X <-> End minutes 1 capacity 1
    ban In onto Out at X
    trips A -> B {Int.max_value()}
    """)
  var proposed = copy today.network
  proposed.junctions[1] = curve
  results = study.run(today.network, proposed, today.demands(), Limits {})
  report = write(results, Detail { has_routes: true, worse_rows: 1 })
  expect not report.contains("Infinity") and not report.contains("NaN")
}

// A `ban` or an `allow` line.
data Rule { scope: Scope, is_allowed: Bool }
type Scope = turn(LinkId, LinkId) | through(PlaceId) | u_turns_at(PlaceId) | all_u_turns

// Whether the last of the rules that have any of these scopes is a ban.
fn ends_in_ban(rules: [Rule], scopes: [Scope]) -> Bool {
  rules.last_where(rule => scopes.has(rule.scope))?.is_allowed == false
}

// The model lists every banned turn with its link, whichever kind of line banned it.
fn apply_rules(edit network: Network, rules: [Rule]) {
  for id, link in copy network.links {
    for next in copy network.places[link.to].exits {
      var scopes: List<Scope> = [:turn(id, next)]
      if network.links[next].road == link.road { scopes += [:u_turns_at(link.to), :all_u_turns] }
      if ends_in_ban(rules, [:through(link.to)]) or ends_in_ban(rules, scopes) {
        network.ban_turn(id, next)
      } else {
        network.allow_turn(id, next)
      }
    }
  }
}

// Makes a few changes to the network, and returns the lines that ask for them.
fn random_lines(edit rng: random.Rng, edit network: Network, edit rules: List<Rule>) -> Text {
  var text = ""
  for _ in 0..rng.below(8) {
    is_new = network.links.is_empty() or rng.chance(0.3)
    line = if is_new {
      random_road(edit rng, edit network)
    } else {
      random_change(edit rng, edit network, edit rules)
    }

    text.add("{line}\n")
    if rng.chance(0.3) {
      text.add("{random_place_rule(edit rng, network, edit rules)}\n")
    }

    if rng.chance(0.15) { text.add("{random_junction(edit rng, edit network)}\n") }
  }

  apply_rules(edit network, rules)
  text
}

fn random_road(edit rng: random.Rng, edit network: Network) -> Text {
  (road, from) = ("R{network.links.size}", rng.below(network.places.size))
  to = (from + 1 + rng.below(network.places.size - 1)) % network.places.size
  curve = Curve { minutes: F64(rng.below(9)), capacity: 1, delay: 0 }
  arrow = if rng.chance(0.5) { "<->" } else { "->" }
  _ = network.add_link(road, from, to, curve)
  if arrow == "<->" { _ = network.add_link(road, to, from, curve) }
  "road {road} P{from} {arrow} P{to} minutes {curve.minutes} capacity 1 delay 0"
}

fn random_road_end(edit rng: random.Rng, network: Network) -> PlaceId {
  link = network.links[rng.below(network.links.size)]
  if rng.chance(0.5) { link.from } else { link.to }
}

fn random_junction(edit rng: random.Rng, edit network: Network) -> Text {
  (place, minutes) = (random_road_end(edit rng, network), F64(rng.below(5)))
  network.junctions[place] = Curve { minutes, capacity: 1, delay: 0 }
  "junction P{place} minutes {minutes} capacity 1 delay 0"
}

fn random_place_rule(edit rng: random.Rng, network: Network, edit rules: List<Rule>) -> Text {
  (place, is_allowed) = (random_road_end(edit rng, network), rng.chance(0.5))
  (scope, words) = match rng.below(4) {
    0 => (Scope.all_u_turns, "u-turns")
    1 => (Scope.u_turns_at(place), "u-turns at P{place}")
    else => (Scope.through(place), "through at P{place}")
  }

  rules.push(Rule { scope, is_allowed })
  if is_allowed { "allow {words}" } else { "ban {words}" }
}

fn random_change(edit rng: random.Rng, edit network: Network, edit rules: List<Rule>) -> Text {
  id = rng.below(network.links.size)
  link = network.links[id]
  is_allowed = rng.chance(0.4)
  verb = if is_allowed { "open" } else { "close" }
  match rng.below(5) {
    0 => {
      for other_id, other in copy network.links {
        if other.road == link.road { network.set_open(other_id, is_allowed) }
      }

      "{verb} {link.road}"
    }
    1 => {
      network.set_open(id, is_allowed)
      "{verb} {link.road} from P{link.from}"
    }
    2 => {
      minutes = F64(rng.below(9))
      network.set_curve(id, Curve { ..link.curve, minutes })
      "change {link.road} from P{link.from} minutes {minutes}"
    }
    else => {
      next = rng.choice(network.places[link.to].exits) else return "# It's a dead end."
      rules.push(Rule { scope: :turn(id, next), is_allowed })
      turn = "{link.road} onto {network.links[next].road} at P{link.to}"
      if is_allowed { "allow {turn}" } else { "ban {turn}" }
    }
  }
}

// Returns the warnings, and the first line of each verdict.
fn headlines_of(report: Str) -> List<Text> {
  report.lines().filter(line => line.has(':') and not line.starts_with(" ")).map(line => "{line}")
}

// Returns the words of each row in the section that has this title, if there's one.
fn rows_under(report: Str, title: Str) -> List<List<Text>> {
  found = report.split_text("\n\n").first_where(text => text.starts_with(title)) else return []
  found.lines()[1..].map(line => line.words().map(word => word.replace(",", "")))
}

fn count_between(trip_lines: [Demand], from: PlaceId, to: PlaceId) -> Int {
  trip_lines.sum(line => if (line.from, line.to) == (from, to) { line.trips } else { 0 })
}

fn least_minutes(network: Network, from: PlaceId, to: PlaceId) -> Int? {
  samples.least_cost(network, site_minutes(network), from, to).to_int()
}

fn site_minutes(network: Network) -> List<F64> {
  samples.curves(network).map(curve => F64(curve.minutes))
}

fn expect_routes(rows: [List<Text>], network: Network, trip_lines: [Demand]) {
  for from in 0..place_count {
    for to in 0..place_count {
      least = least_minutes(network, from, to)
      listed = rows.filter(row => row[0] == "P{from}" and row[1] == "P{to}")
      routed = if least is none { 0 } else { count_between(trip_lines, from, to) }
      expect listed.sum(row => row[2].to_float() else panic("it isn't a number")) == F64(routed)
      for row in listed {
        route = links_along(network, from, row[4..].filter(word => word.starts_with("R")))
        expect samples.is_legal(network, from, to, route)
        minutes = samples.sites(network, route).sum(site => site_minutes(network)[site])
        expect minutes.to_int() == least and row[3].to_float() == minutes
      }
    }
  }
}

// Each junction's flow is just the passes that the printed routes make there.
fn expect_junctions(report: Str, today: Network, proposed: Network) {
  expect report.contains("Junctions") == not proposed.junctions.is_empty()
  if proposed.junctions.is_empty() { return }
  expect rows_under(report, "Junctions")[2..].map(row => row[..3].join(" "))
    == proposed.junctions.map((place, _) => {
      before = passes_cell(rows_under(report, "Routes before")[1..], today, place)
      "P{place} {before} {passes_cell(rows_under(report, "Routes after")[1..], proposed, place)}"
    })
}

fn passes_cell(rows: [List<Text>], network: Network, place: PlaceId) -> Text {
  if not network.junctions.has(place) { return "-" }
  var passes = 0.0
  for row in rows {
    from = row[0][1..].to_int() else panic("it isn't a place")
    trips = row[2].to_float() else panic("it isn't a number")
    for step, link in links_along(network, from, row[4..].filter(word => word.starts_with("R"))) {
      if step > 0 and network.links[link].from == place { passes += trips }
    }
  }

  passes.to_fixed(1)
}

fn links_along(network: Network, from: PlaceId, names: [Text]) -> List<LinkId> {
  var place = from, route = List<LinkId>()
  for name in names {
    id = network.links.find_where(link => link.road == name and link.from == place)
      else panic("the roads don't meet")
    route.push(id)
    place = network.links[id].to
  }

  route
}

fn stranded_rows(today: Network, proposed: Network, trip_lines: [Demand]) -> List<List<Text>> {
  var rows = List<List<Text>>()
  for from in 0..place_count {
    for to in 0..place_count {
      count = count_between(trip_lines, from, to)
      before = if least_minutes(today, from, to) is none { count } else { 0 }
      after = if least_minutes(proposed, from, to) is none { count } else { 0 }
      if before + after > 0 { rows.push(["P{from}", "P{to}", "{before}", "{after}"]) }
    }
  }

  rows
}

// `table_rows` are those of the table of journeys. Each goes in ahead of the first that loses less.
fn plain_worse_rows(
  table_rows: [List<Text>],
  today: Network,
  proposed: Network,
) -> List<List<Text>> {
  var cut_off = List<(Int, List<Text>)>(), slower = List<(Int, List<Text>)>()
  for row in table_rows {
    [from, to, count] =
      row[..3].filter_map(word => word.trim_prefix("P").to_int()) else panic("it isn't a journey")
    before = least_minutes(today, from, to) else continue
    match least_minutes(proposed, from, to) {
      none => {
        at = cut_off.count(other => other.0 >= count)
        cut_off.insert(at, (count, row[..3] + ["{before}.00", "no route", "-"]))
      }
      some(after) => if after > before {
        extra = count * (after - before)
        at = slower.count(other => other.0 >= extra)
        slower.insert(at, (extra, row[..3] + ["{before}.00", "{after}.00", "{extra}.00"]))
      }
    }
  }

  (cut_off + slower).map(entry => entry.1)
}

fn plain_warnings(today: Network, proposed: Network, trip_lines: [Demand]) -> List<Text> {
  built = proposed.links[today.links.size..]
  var warnings = List<Text>()
  for link in built {
    for place in [link.from, link.to] {
      if trip_lines.any(line => line.trips > 0 and [line.from, line.to].has(place)) { continue }
      if proposed.links.any(
        other => other.road != link.road and [other.from, other.to].has(place)
      ) {
        continue
      }

      warnings.push_unique(
        "Warning: \"P{place}\" is a new place that only \"{link.road}\" touches. Is it misspelled?"
      )
    }
  }

  warnings
}

// Returns the first line of each verdict, in the report's order.
fn plain_verdicts(today: Network, proposed: Network, trip_lines: [Demand]) -> List<Text> {
  roads = Set.of(proposed.links.map(link => link.road))
    .keys()
    .filter(road => not opened_links([road], today, proposed).is_empty())
  var with_rest = List<Text>(), alone = List<Text>()
  for judged in roads.map(road => List.filled(1, road)) + plain_groups(roads, today, proposed) {
    (name, opened) = (judged.join(" + "), opened_links(judged, today, proposed))
    var without = copy proposed
    for id in opened { without.set_open(id, false) }
    verdict = plain_verdict(without, proposed, trip_lines, "would have no route without it")
    with_rest.push("{name}: {verdict}")
    if judged.size > 1 or changes_more_than(opened, today, proposed) {
      alone.push("{name}: {plain_verdict(today, today_plus(opened, today, proposed), trip_lines)}")
    }
  }

  with_rest + alone + ["Verdict: {plain_verdict(today, proposed, trip_lines)}"]
}

fn opened_links(roads: [Text], today: Network, proposed: Network) -> List<LinkId> {
  var opened = List<LinkId>()
  for id, link in proposed.links {
    if roads.has(link.road) and link.is_open and today.links.get(id)?.is_open != true {
      opened.push(id)
    }
  }

  opened
}

// Grows a group from each road, by taking in all that meet it, over and over.
fn plain_groups(roads: [Text], today: Network, proposed: Network) -> List<List<Text>> {
  var groups = List<List<Text>>()
  for road in roads {
    var group: List<Text> = [road]
    for _ in roads {
      for place in 0..proposed.places.size {
        if today.links.any(link => link.is_open and [link.from, link.to].has(place)) { continue }
        here = proposed.links.filter(link => [link.from, link.to].has(place)).map(link => link.road)
        if here.any(other => group.has(other)) {
          group = roads.filter(other => group.has(other) or here.has(other))
        }
      }
    }

    if group.size > 1 { groups.push_unique(group) }
  }

  groups
}

fn changes_more_than(opened: [LinkId], today: Network, proposed: Network) -> Bool {
  if proposed.junctions != today.junctions { return true }
  for id, link in proposed.links {
    if opened.has(id) { continue }
    if link.is_open != (today.links.get(id)?.is_open else false) { return true }
    earlier = today.links.get(id) else continue
    if link.curve != earlier.curve { return true }
    for next in 0..today.links.size {
      if opened.has(next) { continue }
      if link.banned_next.has(next) != earlier.banned_next.has(next) { return true }
    }
  }

  false
}

// Builds a network afresh, from today's open links and these ones of the proposal.
fn today_plus(opened: [LinkId], today: Network, proposed: Network) -> Network {
  var network = Network.new(), ids = List<LinkId>()
  for place in today.places { _ = network.add_place(place.name) }
  for id in 0..proposed.links.size {
    source = if opened.has(id) { proposed } else { today }
    if source.links.get(id) is some(link) and link.is_open {
      _ = network.add_link(link.road, link.from, link.to, link.curve)
      ids.push(id)
    }
  }

  for at, id in ids {
    for next_at, next in ids {
      source = if opened.has(id) or opened.has(next) { proposed } else { today }
      if source.links[id].banned_next.has(next) { network.ban_turn(at, next_at) }
    }
  }

  for place in 0..today.places.size {
    is_end = opened.any(id => [proposed.links[id].from, proposed.links[id].to].has(place))
    source = if is_end { proposed } else { today }
    if source.junctions.get(place) is some(curve) { network.junctions[place] = curve }
  }

  network
}

fn plain_verdict(
  before: Network,
  after: Network,
  trip_lines: [Demand],
  lack: Str = "had no route",
) -> Text {
  var lost = 0, gained = 0, rise = 0
  for line in trip_lines {
    match (least_minutes(before, line.from, line.to), least_minutes(after, line.from, line.to)) {
      (some(earlier), some(later)) => rise += line.trips * (later - earlier)
      (some(_), none) => lost += line.trips
      (none, some(_)) => gained += line.trips
      (none, none) => {}
    }
  }

  if lost > 0 {
    return "CUTS OFF {lost.with_noun("trip", "trips")} that had a route"
  }

  if gained > 0 {
    ending = if rise > 0 { ", but WORSE for the rest" } else { "" }
    return "CONNECTS {gained.with_noun("trip", "trips")} that {lack}{ending}"
  }

  if rise > 0 { "WORSE" } else if rise < 0 { "BETTER" } else { "INCONCLUSIVE" }
}
