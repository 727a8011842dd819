// Writes the results as text, in sections with a blank line between them. With a proposal, each
// measure has two columns, for before and after.
import unicode { Align }
import ./curve { Curve }
import ./effect { Effect }
import ./estimate { Estimate }
import ./loose_end
import ./network { LinkId, Network, PlaceId, SiteId }
import ./outcome { Outcome }
import ./scenario { Scenario }
import ./setback { Setback }
import ./shown_minutes
import ./study { JudgedRoads, Study }

pub data Detail {
  has_tables: Bool = true,  // every road, junction and journey
  has_routes: Bool = false,
  worse_rows: RowLimit? = none,  // for the journeys made worse, if they're wanted
}

pub type RowLimit = Int where it >= 1, "must be at least 1"

pub fn write(results: Study, detail: Detail) -> Text {
  // No choice of detail leaves out the warning that a solution hasn't settled.
  claim if unsettled_warning(results) is some(text) { result.contains(text) }

  joined(sections_of(results, detail))
}

// Asking for the journeys made worse adds one section before the last, and changes no other.
pub proof fn worse_only_adds_a_section(results: Study, detail: Detail, limit: RowLimit) {
  require results.scenarios.size == 2 and results.effect is not none
  claim if sections_of(results, Detail { ..detail, worse_rows: none }) returns rest {
    if sections_of(results, Detail { ..detail, worse_rows: limit }) returns whole {
      added = worse_journeys(results.scenarios[0], results.scenarios[1], limit)
      whole == rest[..rest.size - 1] + [added, rest[rest.size - 1]]
    }
  }
}

fn sections_of(results: Study, detail: Detail) -> List<Text> {
  var sections = findings(results, detail.has_tables, detail.has_routes)
  if detail.worse_rows is some(limit) and results.scenarios is [today, proposed] {
    sections.push(worse_journeys(today, proposed, limit))
  }

  if results.effect is some(overall) { sections.push("Verdict: {judgment(overall, :today)}") }
  sections
}

fn findings(results: Study, has_tables: Bool, has_routes: Bool) -> List<Text> {
  claim if unsettled_warning(results) is some(text) { result.has(text) }

  scenarios = results.scenarios
  var sections = List<Text>()
  if has_tables {
    sections.push(roads(scenarios))
    if junctions(scenarios) is some(text) { sections.push(text) }
    sections.push(journeys(scenarios))
  }

  if has_routes {
    for at, scenario in scenarios { sections.push(routes(scenario, when(scenarios, at))) }
  }

  sections += [stranded_trips(scenarios), totals(scenarios)]
  if spelling_warning(scenarios) is some(text) { sections.push(text) }
  if unsettled_warning(results) is some(text) { sections.push(text) }
  if not results.judged_with_rest.is_empty() {
    sections.push(added_roads(results.judged_with_rest, :rest_of_proposal))
  }

  if not results.judged_alone.is_empty() {
    sections.push(added_roads(results.judged_alone, :today))
  }

  sections
}

fn joined(sections: [Text]) -> Text {
  claim every text in sections { result.contains(text) }

  proof join_has_each(sections)
  sections.join("\n")
}

proof fn join_has_each(sections: [Text]) {
  claim every text in sections { sections.join("\n").contains(text) }

  if sections.size > 0 { join_has_each(sections[..sections.size - 1]) }
}

const stages: List<Text> = ["before", "after"]

// Returns the words to add to a phrase, if any are needed, to say which scenario it's about.
fn when(scenarios: [Scenario], at: Size) -> Text {
  if scenarios.size == 1 { "" } else { " {stages[at]} the change" }
}

// Returns the heading rows for some fixed columns, and then each measure in each scenario.
fn headings(scenarios: [Scenario], fixed: [Text], measures: [Text]) -> List<List<Text>> {
  if scenarios.size == 1 { return [fixed + measures] }
  [
    List.filled(fixed.size, "") + measures.flat_map(measure => List.filled(stages.size, measure)),
    fixed + measures.flat_map(_ => stages),
  ]
}

table SiteColumn | heading: Text {
  flow           | "Flow"
  load           | "Load"
  delay          | "Delay"
  ideal_flow     | "Ideal"
}

fn roads(scenarios: [Scenario]) -> Text {
  network = scenarios[scenarios.size - 1].network  // A proposal can only add to the links.
  var rows =
    headings(scenarios, ["Road", "From", "To"], SiteColumn.all.map(column => column.heading))
  for id, link in network.links {
    var row: List<Text> = [link.road] + place_names(network, link.from, link.to)
    for column in SiteColumn.all {
      row += scenarios.map(scenario => road_cell(scenario, id, column))
    }

    rows.push(row)
  }

  section("Roads (flow and ideal flow in trips, delay in minutes)", rows, name_columns: 3)
}

fn road_cell(scenario: Scenario, id: LinkId, column: SiteColumn) -> Text {
  link = scenario.network.links.get(id) else return "-"  // It isn't built yet.
  if not link.is_open {
    return if column == :flow { "closed" } else { "-" }
  }

  site_cell(scenario, id, link.curve, column)
}

fn junctions(scenarios: [Scenario]) -> Text? {
  network = scenarios[scenarios.size - 1].network  // A proposal can only add to the junctions.
  if network.junctions.is_empty() { return none }
  var rows = headings(scenarios, ["Place"], SiteColumn.all.map(column => column.heading))
  for place, _ in network.junctions {
    var row: List<Text> = [network.places[place].name]
    for column in SiteColumn.all {
      row += scenarios.map(scenario => junction_cell(scenario, place, column))
    }

    rows.push(row)
  }

  section("Junctions (flow and ideal flow in passes, delay in minutes)", rows, name_columns: 1)
}

fn junction_cell(scenario: Scenario, place: PlaceId, column: SiteColumn) -> Text {
  site = scenario.network.junction_at(place) else return "-"  // It has no settings yet.
  site_cell(scenario, site, scenario.network.junctions[place], column)
}

fn site_cell(scenario: Scenario, site: SiteId, curve: Curve, column: SiteColumn) -> Text {
  flow = scenario.selfish.solution.flows[site]
  match column {
    :flow => number(flow, 1)
    :load => "{number(100 * flow / curve.capacity, 0)}%"
    :delay => shown_minutes.text(curve.delay_at(flow))
    :ideal_flow => number(scenario.ideal.solution.flows[site], 1)
  }
}

fn journeys(scenarios: [Scenario]) -> Text {
  var rows = headings(scenarios, ["From", "To", "Trips"], ["Time", "Ideal"])
  for at, demand in scenarios[0].demands {
    rows.push(
      place_names(scenarios[0].network, demand.from, demand.to)
        + [demand.trips.with_commas()]
        + scenarios.map(scenario => journey_cell(scenario.selfish, at))
        + scenarios.map(scenario => journey_cell(scenario.ideal, at))
    )
  }

  section("Journeys (average minutes per trip)", rows, name_columns: 2)
}

fn journey_cell(outcome: Outcome, at: Size) -> Text {
  if outcome.solution.journeys[at].is_stranded() { return "no route" }
  shown_minutes.text(outcome.average_minutes(at))
}

fn worse_journeys(today: Scenario, proposed: Scenario, limit: RowLimit) -> Text {
  // The last lines count all of them, and the inconclusive rises, whatever the limit.
  spec found = setback.find_all(today.selfish, proposed.selfish)
  claim result.ends_with(worse_counts(today, proposed, found))

  setbacks = setback.find_all(today.selfish, proposed.selfish)
  counts = worse_counts(today, proposed, setbacks)
  if setbacks.is_empty() { return counts }
  var rows: List<List<Text>> = [["From", "To", "Trips", "Before", "After", "Extra"]]
  for listed in setbacks.first_items(limit) {
    demand = today.demands[listed.journey]
    rows.push(
      place_names(today.network, demand.from, demand.to) + [
        listed.trips.with_commas(),
        journey_cell(today.selfish, listed.journey),
        journey_cell(proposed.selfish, listed.journey),
        if listed.loss is :minutes(extra) { shown_minutes.text(extra) } else { "-" },
      ]
    )
  }

  section("Journeys made worse (times in minutes)", rows, name_columns: 2) + counts
}

fn worse_counts(today: Scenario, proposed: Scenario, setbacks: [Setback]) -> Text {
  worse = count_line("In all", today, setbacks.map(counted => counted.journey))
  unsure = setback.find_inconclusive(today.selfish, proposed.selfish)
  (worse else "No journey was found to be worse.\n")
    + (count_line("Inconclusive rises", today, unsure) else "")
}

// `counted` has positions in the table of journeys. Returns none if it's empty.
fn count_line(label: Str, scenario: Scenario, counted: [Size]) -> Text? {
  if counted.is_empty() { return none }
  total = counted.sum(at => scenario.demands[at].trips)
  "{label}: {counted.size.with_noun("journey")}, {trips(total)}.\n"
}

fn routes(scenario: Scenario, stage: Str) -> Text {
  var rows: List<List<Text>> = [["From", "To", "Trips", "Minutes", "Roads"]]
  for journey in scenario.selfish.solution.journeys {
    for route in journey.routes.sorted_by(route => -route.shares) {
      names = route.links.map(link => scenario.network.links[link].road)
      rows.push(
        place_names(scenario.network, journey.demand.from, journey.demand.to) + [
          number(journey.trips_on(route), 1),
          shown_minutes.text(scenario.selfish.times.cost_of(route.links)),
          if names.is_empty() { "-" } else { names.join(" > ") },
        ]
      )
    }
  }

  "Routes{stage}\n" + unicode.format_table(rows, [:left, :left, :right, :right, :left])
}

fn stranded_trips(scenarios: [Scenario]) -> Text {
  var rows = List<List<Text>>()
  for at, demand in scenarios[0].demands {
    if not scenarios.any(scenario => scenario.is_stranded(at)) { continue }
    counts = scenarios.map(scenario => if scenario.is_stranded(at) { demand.trips } else { 0 })
    names = place_names(scenarios[0].network, demand.from, demand.to)
    rows.push(names + counts.map(count => count.with_commas()))
  }

  if rows.is_empty() { return "Every trip has a route.\n" }
  top = headings(scenarios, ["From", "To"], ["Trips"])
  section("Trips with no possible route", top + rows, name_columns: 2)
}

table TotalRow | heading: Text {
  routed       | "Trips with a route"
  stranded     | "Trips with no route"
  time         | "Total travel time"
  ideal_time   | "With ideal routing"
  lost         | "Lost to selfish routing"
}

fn totals(scenarios: [Scenario]) -> Text {
  var rows = List<List<Text>>()
  if scenarios.size > 1 { rows.push([""] + stages) }
  for row in TotalRow.all {
    rows.push([row.heading] + scenarios.map(scenario => total_cell(scenario, row)))
  }

  section("Totals (times in minutes)", rows, name_columns: 1)
}

fn total_cell(scenario: Scenario, row: TotalRow) -> Text {
  match row {
    :routed => scenario.trip_counts().routed.with_commas()
    :stranded => scenario.trip_counts().stranded.with_commas()
    :time => "{scenario.selfish.total}"
    :ideal_time => "{scenario.ideal.total}"
    :lost => difference(scenario.lost_to_selfishness())
  }
}

fn difference(estimate: Estimate) -> Text {
  if estimate.sign() == :inconclusive { "inconclusive ({estimate})" } else { "{estimate}" }
}

fn spelling_warning(scenarios: [Scenario]) -> Text? {
  [today, proposed] = scenarios else return none
  lines = loose_end.find_all(today.network, proposed.network).map(end => {
    name = proposed.network.places[end.place].name
    "Warning: \"{name}\" is a new place that only \"{end.road}\" touches. Is it misspelled?\n"
  })

  if lines.is_empty() { none } else { lines.join("") }
}

fn unsettled_warning(results: Study) -> Text? {
  // There's a warning unless every solution has settled.
  spec are_scenarios_settled = every scenario in results.scenarios {
    scenario.selfish.solution.is_settled and scenario.ideal.solution.is_settled
  }

  spec are_roads_settled = (every judged in results.judged_with_rest { judged.is_settled })
    and every judged in results.judged_alone { judged.is_settled }
  claim (result is none) == (are_scenarios_settled and are_roads_settled)

  var unsettled = List<Text>()
  for at, scenario in results.scenarios {
    stage = when(results.scenarios, at)
    if not scenario.selfish.solution.is_settled { unsettled.push("traffic{stage}") }
    if not scenario.ideal.solution.is_settled { unsettled.push("ideal routing{stage}") }
  }

  for judged in results.judged_with_rest {
    if not judged.is_settled { unsettled.push("traffic without {judged.name()}") }
  }

  for judged in results.judged_alone {
    if not judged.is_settled { unsettled.push("traffic with {judged.name()} alone") }
  }

  if unsettled.is_empty() { return none }
  unsettled.map(subject => "Warning: {subject} hadn't settled when the rounds ran out.\n").join("")
    + "The errors that are shown allow for that. A larger --max-rounds may narrow them.\n"
}

// What a change is compared with.
type Baseline = today | rest_of_proposal

fn added_roads(added: [JudgedRoads], baseline: Baseline) -> Text {
  title = match baseline {
    :today => "Each added road alone, in today's town"
    :rest_of_proposal => "Each added road, with the rest of the proposal in place"
  }

  "{title}\n" + added.map(judged => "{judged.name()}: {judgment(judged.effect, baseline)}").join("")
}

fn headline(effect: Effect, baseline: Baseline) -> Text {
  spec verdict = effect.verdict()
  claim (result == "BETTER") == (verdict == :better)
  claim (result == "WORSE") == (verdict == :worse)
  claim (result == "INCONCLUSIVE") == (verdict == :inconclusive)
  claim result.starts_with("CUTS OFF") == (verdict == :cuts_off)
  claim result.ends_with("but WORSE for the rest") == (verdict == :connects_but_worse)

  connected = trips(effect.connected_trips)
  connection = match baseline {
    :today => "CONNECTS {connected} that had no route"
    :rest_of_proposal => "CONNECTS {connected} that would have no route without it"
  }

  // "without it" and "the rest" end in the same letter, so the one before tells them apart.
  prove connection[connection.size - 2] != 's'
  match effect.verdict() {
    :cuts_off => "CUTS OFF {trips(effect.cut_off_trips)} that had a route"
    :connects => connection
    :connects_but_worse => "{connection}, but WORSE for the rest"
    :better => "BETTER"
    :worse => "WORSE"
    :inconclusive => "INCONCLUSIVE"
  }
}

fn judgment(effect: Effect, baseline: Baseline) -> Text {
  verdict = effect.verdict()
  var text = "{headline(effect, baseline)}\n"
  if verdict == :cuts_off and effect.connected_trips > 0 {
    text.add("  It connects {trips(effect.connected_trips)} that had none.\n")
  }

  if verdict is :cuts_off | :connects | :connects_but_worse {
    if effect.compared_trips == 0 { return text }
    text.add("  For the {trips(effect.compared_trips)} with a route either way:\n")
  }

  text + "  {time_change(effect)}\n"
}

fn time_change(effect: Effect) -> Text {
  change = effect.change()
  size = Estimate { ..change, value: change.value.abs() }
  percent = 100 * size.value / effect.before.value
  share = if percent.is_finite() { " ({number(percent, 2)}%)" } else { "" }
  match change.sign() {
    :negative => "Total travel time falls by {size} minutes{share}."
    :positive => "Total travel time rises by {size} minutes{share}."
    :inconclusive => "The change of {change} minutes is within the solver's error: inconclusive."
  }
}

fn trips(count: Int) -> Text { count.with_noun("trip", "trips") }

// The first columns hold names, and the rest hold numbers.
fn section(title: Str, rows: [List<Text>], name_columns: Size) -> Text {
  alignments =
    List.filled_by(rows[0].size, at => if at < name_columns { Align.left } else { :right })
  "{title}\n{unicode.format_table(rows, alignments)}"
}

fn place_names(network: Network, from: PlaceId, to: PlaceId) -> List<Text> {
  [network.places[from].name, network.places[to].name]
}

fn number(value: F64, places: Int) -> Text { value.to_fixed(places).with_commas() }
