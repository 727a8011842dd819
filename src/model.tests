// A slow, plain model of the whole program, for towns in which no road or junction slows down. It
// only needs a search, and its times are exact. It mustn't call the code that it checks.
import ./network { LinkId, Network, PlaceId }
import ./samples
import ./town { Demand }

// A `ban` or an `allow` line.
pub data Rule { scope: Scope, is_allowed: Bool }
pub type Scope = turn(LinkId, LinkId) | through(PlaceId) | u_turns_at(PlaceId) | all_u_turns

// Whether the last of the rules that have any of these scopes is a ban.
fn ends_in_ban(rules: [Rule], scopes: [Scope]) -> Bool {
  rules.last_where(rule => scopes.has(rule.scope))?.is_allowed == false
}

// The model lists every banned turn with its link, whichever kind of line banned it.
pub fn apply_rules(edit network: Network, rules: [Rule]) {
  for id, link in copy network.links {
    for next in copy network.places[link.to].exits {
      var scopes: List<Scope> = [:turn(id, next)]
      if network.links[next].road == link.road { scopes += [:u_turns_at(link.to), :all_u_turns] }
      if ends_in_ban(rules, [:through(link.to)]) or ends_in_ban(rules, scopes) {
        network.ban_turn(id, next)
      } else {
        network.allow_turn(id, next)
      }
    }
  }
}

pub fn count_between(trip_lines: [Demand], from: PlaceId, to: PlaceId) -> Int {
  trip_lines.sum(line => if (line.from, line.to) == (from, to) { line.trips } else { 0 })
}

pub fn least_minutes(network: Network, from: PlaceId, to: PlaceId) -> Int? {
  samples.least_cost(network, site_minutes(network), from, to).to_int()
}

pub fn site_minutes(network: Network) -> List<F64> {
  samples.curves(network).map(curve => F64(curve.minutes))
}

pub fn stranded_rows(today: Network, proposed: Network, trip_lines: [Demand]) -> List<List<Text>> {
  var rows = List<List<Text>>()
  for from in 0..today.places.size {
    for to in 0..today.places.size {
      count = count_between(trip_lines, from, to)
      before = if least_minutes(today, from, to) is none { count } else { 0 }
      after = if least_minutes(proposed, from, to) is none { count } else { 0 }
      if before + after > 0 { rows.push(["P{from}", "P{to}", "{before}", "{after}"]) }
    }
  }

  rows
}

// `table_rows` are those of the table of journeys. Each goes in ahead of the first that loses less.
pub fn worse_rows(table_rows: [List<Text>], today: Network, proposed: Network) -> List<List<Text>> {
  var cut_off = List<(Int, List<Text>)>(), slower = List<(Int, List<Text>)>()
  for row in table_rows {
    [from, to, count] =
      row[..3].filter_map(word => word.trim_prefix("P").to_int()) else panic("it isn't a journey")
    before = least_minutes(today, from, to) else continue
    match least_minutes(proposed, from, to) {
      none => {
        at = cut_off.count(other => other.0 >= count)
        cut_off.insert(at, (count, row[..3] + ["{before}.00", "no route", "-"]))
      }
      some(after) => if after > before {
        extra = count * (after - before)
        at = slower.count(other => other.0 >= extra)
        slower.insert(at, (extra, row[..3] + ["{before}.00", "{after}.00", "{extra}.00"]))
      }
    }
  }

  (cut_off + slower).map(entry => entry.1)
}

// Returns the warnings, and then the first line of each verdict.
pub fn headlines(today: Network, proposed: Network, trip_lines: [Demand]) -> List<Text> {
  spelling_warnings(today, proposed, trip_lines) + verdicts(today, proposed, trip_lines)
}

pub fn spelling_warnings(today: Network, proposed: Network, trip_lines: [Demand]) -> List<Text> {
  built = proposed.links[today.links.size..]
  var warnings = List<Text>()
  for link in built {
    for place in [link.from, link.to] {
      if trip_lines.any(line => line.trips > 0 and [line.from, line.to].has(place)) { continue }
      if proposed.links.any(
        other => other.road != link.road and [other.from, other.to].has(place)
      ) {
        continue
      }

      warnings.push_unique(
        "Warning: \"P{place}\" is a new place that only \"{link.road}\" touches. Is it misspelled?"
      )
    }
  }

  warnings
}

// Returns the first line of each verdict, in the report's order.
fn verdicts(today: Network, proposed: Network, trip_lines: [Demand]) -> List<Text> {
  roads = Set.of(proposed.links.map(link => link.road))
    .keys()
    .filter(road => not opened_links([road], today, proposed).is_empty())
  var with_rest = List<Text>(), alone = List<Text>()
  for judged in roads.map(road => List.filled(1, road)) + groups_of(roads, today, proposed) {
    (name, opened) = (judged.join(" + "), opened_links(judged, today, proposed))
    var without = copy proposed
    for id in opened { without.set_open(id, false) }
    verdict = verdict_on(without, proposed, trip_lines, "would have no route without it")
    with_rest.push("{name}: {verdict}")
    if judged.size > 1 or changes_more_than(opened, today, proposed) {
      alone.push("{name}: {verdict_on(today, today_plus(opened, today, proposed), trip_lines)}")
    }
  }

  with_rest + alone + ["Verdict: {verdict_on(today, proposed, trip_lines)}"]
}

fn opened_links(roads: [Text], today: Network, proposed: Network) -> List<LinkId> {
  var opened = List<LinkId>()
  for id, link in proposed.links {
    if roads.has(link.road) and link.is_open and today.links.get(id)?.is_open != true {
      opened.push(id)
    }
  }

  opened
}

// Grows a group from each road, by taking in all that meet it, over and over.
fn groups_of(roads: [Text], today: Network, proposed: Network) -> List<List<Text>> {
  var groups = List<List<Text>>()
  for road in roads {
    var group: List<Text> = [road]
    for _ in roads {
      for place in 0..proposed.places.size {
        if today.links.any(link => link.is_open and [link.from, link.to].has(place)) { continue }
        here = proposed.links.filter(link => [link.from, link.to].has(place)).map(link => link.road)
        if here.any(other => group.has(other)) {
          group = roads.filter(other => group.has(other) or here.has(other))
        }
      }
    }

    if group.size > 1 { groups.push_unique(group) }
  }

  groups
}

fn changes_more_than(opened: [LinkId], today: Network, proposed: Network) -> Bool {
  if proposed.junctions != today.junctions { return true }
  for id, link in proposed.links {
    if opened.has(id) { continue }
    if link.is_open != (today.links.get(id)?.is_open else false) { return true }
    earlier = today.links.get(id) else continue
    if link.curve != earlier.curve { return true }
    for next in 0..today.links.size {
      if opened.has(next) { continue }
      if link.banned_next.has(next) != earlier.banned_next.has(next) { return true }
    }
  }

  false
}

// Builds a network afresh, from today's open links and these ones of the proposal.
fn today_plus(opened: [LinkId], today: Network, proposed: Network) -> Network {
  var network = Network.new(), ids = List<LinkId>()
  for place in today.places { _ = network.add_place(place.name) }
  for id in 0..proposed.links.size {
    source = if opened.has(id) { proposed } else { today }
    if source.links.get(id) is some(link) and link.is_open {
      _ = network.add_link(link.road, link.from, link.to, link.curve)
      ids.push(id)
    }
  }

  for at, id in ids {
    for next_at, next in ids {
      source = if opened.has(id) or opened.has(next) { proposed } else { today }
      if source.links[id].banned_next.has(next) { network.ban_turn(at, next_at) }
    }
  }

  for place in 0..today.places.size {
    is_end = opened.any(id => [proposed.links[id].from, proposed.links[id].to].has(place))
    source = if is_end { proposed } else { today }
    if source.junctions.get(place) is some(curve) { network.junctions[place] = curve }
  }

  network
}

fn verdict_on(
  before: Network,
  after: Network,
  trip_lines: [Demand],
  lack: Str = "had no route",
) -> Text {
  var lost = 0, gained = 0, rise = 0
  for line in trip_lines {
    match (least_minutes(before, line.from, line.to), least_minutes(after, line.from, line.to)) {
      (some(earlier), some(later)) => rise += line.trips * (later - earlier)
      (some(_), none) => lost += line.trips
      (none, some(_)) => gained += line.trips
      (none, none) => {}
    }
  }

  if lost > 0 {
    return "CUTS OFF {lost.with_noun("trip", "trips")} that had a route"
  }

  if gained > 0 {
    ending = if rise > 0 { ", but WORSE for the rest" } else { "" }
    return "CONNECTS {gained.with_noun("trip", "trips")} that {lack}{ending}"
  }

  if rise > 0 { "WORSE" } else if rise < 0 { "BETTER" } else { "INCONCLUSIVE" }
}
