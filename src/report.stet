// Writes the results as text, in sections with a blank line between them.
import unicode { Align }
import ./estimate { Estimate }
import ./network { LinkId, Network, PlaceId }
import ./outcome { Outcome }
import ./study { Scenario }

pub data Detail {
  has_tables: Bool = true,  // every road and every journey
  has_routes: Bool = false,
}

pub fn write(scenario: Scenario, detail: Detail) -> Text {
  var sections = List<Text>()
  if detail.has_tables { sections += [roads(scenario), journeys(scenario)] }
  if detail.has_routes { sections.push(routes(scenario)) }
  sections += [stranded_trips(scenario), totals(scenario)]
  sections += warnings(scenario)
  sections.join("\n")
}

table RoadColumn | heading: Text {
  flow           | "Flow"
  load           | "Load"
  delay          | "Delay"
  ideal_flow     | "Ideal flow"
}

fn roads(scenario: Scenario) -> Text {
  var rows: List<List<Text>> = [
    ["Road", "From", "To"] + RoadColumn.all.map(column => column.heading),
  ]
  for id, link in scenario.network.links {
    names: List<Text> = [link.road] + place_names(scenario.network, link.from, link.to)
    rows.push(names + RoadColumn.all.map(column => road_cell(scenario, id, column)))
  }

  section("Roads (flows in trips, delays in minutes)", rows, name_columns: 3)
}

fn road_cell(scenario: Scenario, id: LinkId, column: RoadColumn) -> Text {
  link = scenario.network.links[id]
  if not link.is_open {
    return if column == :flow { "closed" } else { "-" }
  }

  flow = scenario.selfish.solution.flows[id]
  match column {
    :flow => number(flow, 1)
    :load => "{number(100 * flow / link.curve.capacity, 0)}%"
    :delay => number(link.curve.delay_at(flow), 2)
    :ideal_flow => number(scenario.ideal.solution.flows[id], 1)
  }
}

fn journeys(scenario: Scenario) -> Text {
  var rows: List<List<Text>> = [["From", "To", "Trips", "Time", "Ideal time"]]
  for at, demand in scenario.demands {
    rows.push(
      place_names(scenario.network, demand.from, demand.to) + [
        demand.trips.with_commas(),
        journey_cell(scenario.selfish, at),
        journey_cell(scenario.ideal, at),
      ]
    )
  }

  section("Journeys (average minutes per trip)", rows, name_columns: 2)
}

fn journey_cell(outcome: Outcome, at: Size) -> Text {
  journey = outcome.solution.journeys[at]
  if journey.is_stranded() { return "no route" }
  number(outcome.journey_minutes[at] / F64(journey.demand.trips), 2)
}

fn routes(scenario: Scenario) -> Text {
  var rows: List<List<Text>> = [["From", "To", "Trips", "Minutes", "Roads"]]
  for journey in scenario.selfish.solution.journeys {
    for route in journey.routes.sorted_by(route => -route.shares) {
      names = route.links.map(link => scenario.network.links[link].road)
      rows.push(
        place_names(scenario.network, journey.demand.from, journey.demand.to) + [
          number(journey.trips_on(route), 1),
          number(scenario.selfish.times.cost_of(route.links), 2),
          if names.is_empty() { "-" } else { names.join(" > ") },
        ]
      )
    }
  }

  "Routes\n" + unicode.format_table(rows, [:left, :left, :right, :right, :left])
}

fn stranded_trips(scenario: Scenario) -> Text {
  var rows: List<List<Text>> = [["From", "To", "Trips"]]
  for at, demand in scenario.demands {
    if not scenario.is_stranded(at) { continue }
    rows.push(place_names(scenario.network, demand.from, demand.to) + [demand.trips.with_commas()])
  }

  if rows.size == 1 { return "Every trip has a route.\n" }
  section("Trips with no possible route", rows, name_columns: 2)
}

table TotalRow | heading: Text {
  routed       | "Trips with a route"
  stranded     | "Trips with no route"
  time         | "Total travel time"
  ideal_time   | "With ideal routing"
  lost         | "Lost to selfish routing"
}

fn totals(scenario: Scenario) -> Text {
  var rows = List<List<Text>>()
  for row in TotalRow.all { rows.push([row.heading, total_cell(scenario, row)]) }
  section("Totals (times in minutes)", rows, name_columns: 1)
}

fn total_cell(scenario: Scenario, row: TotalRow) -> Text {
  match row {
    :routed => scenario.trip_counts().routed.with_commas()
    :stranded => scenario.trip_counts().stranded.with_commas()
    :time => "{scenario.selfish.total}"
    :ideal_time => "{scenario.ideal.total}"
    :lost => difference(scenario.lost_to_selfishness())
  }
}

fn difference(estimate: Estimate) -> Text {
  if estimate.sign() == :inconclusive { "inconclusive ({estimate})" } else { "{estimate}" }
}

fn warnings(scenario: Scenario) -> List<Text> {
  [warning("traffic", scenario.selfish), warning("ideal routing", scenario.ideal)].filter_map(
    text => text
  )
}

fn warning(subject: Str, outcome: Outcome) -> Text? {
  if outcome.solution.is_settled { return none }
  """
    Warning: {subject} hadn't settled after {outcome.solution.rounds.with_noun("round", "rounds")}.
    The errors shown allow for that. A larger --max-rounds may narrow them.

    """
}

// The first columns hold names, and the rest hold numbers.
fn section(title: Str, rows: [List<Text>], name_columns: Size) -> Text {
  alignments =
    List.filled_by(rows[0].size, at => if at < name_columns { Align.left } else { :right })
  "{title}\n{unicode.format_table(rows, alignments)}"
}

fn place_names(network: Network, from: PlaceId, to: PlaceId) -> List<Text> {
  [network.places[from].name, network.places[to].name]
}

fn number(value: F64, places: Int) -> Text { value.to_fixed(places).with_commas() }
