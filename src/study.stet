// Solves a town with selfish and with ideal routing, before and after a proposed change.
import parallel
import ./curve { Curve }
import ./effect { Effect }
import ./group
import ./network { Link, LinkId, Network, PlaceId }
import ./outcome { Outcome }
import ./scenario { Scenario }
import ./solver { Limits }
import ./through { ThroughBans }
import ./town { Demand }

pub data Study {
  scenarios: List<Scenario>,  // today's network, and then the proposed one if there is one
  effect: Effect? = none,
  additions: List<Addition> = [],        // with the rest of the proposal in place
  additions_alone: List<Addition> = [],  // in today's town
}

// A road that the proposal builds or reopens, or a group of them, and what it does.
pub data Addition {
  roads: List<Text>,
  effect: Effect,
  is_settled: Bool,  // whether the traffic settled in the extra solution that judging it took
}

pub fn Addition.name(self) -> Text { @roads.join(" + ") }

pub fn run(today: Network, proposed: Network?, demands: [Demand], limits: Limits) -> Study {
  // The scenarios are today's network and then any proposed one, with the same trips.
  claim result.scenarios.size == if proposed is none { 1 } else { 2 }
  claim result.scenarios[0].is_of(today, demands, limits)
  claim if proposed is some(network) { result.scenarios[1].is_of(network, demands, limits) }

  // A proposal is always judged, by selfish routing, and from before to after.
  claim if proposed is none {
    result.effect is none and result.additions.is_empty() and result.additions_alone.is_empty()
  } else {
    result.effect is some(whole)
      and whole.is_between(result.scenarios[0].selfish, result.scenarios[1].selfish)
  }

  // Every added road is judged once, and then every group of them, and nothing else is.
  claim if proposed is some(network) {
    result.additions.map(addition => addition.roads) == roads_and_groups(today, network)
  }

  // Each is judged from the proposal with just its roads taken out, to the whole proposal.
  claim if proposed is some(network) {
    every addition in result.additions {
      addition.is_between(
        outcome.of(without_road(today, network, addition.roads), demands, :selfish, limits),
        result.scenarios[1].selfish,
      )
    }
  }

  // Each is also judged alone, in the same order, unless one of them is the whole proposal.
  claim if proposed is some(network) {
    if result.additions is [only]
        and today.has_same_junctions(network)
        and with_road_alone(today, network, only.roads).has_same_links(network) {
      result.additions_alone.is_empty()
    } else {
      result.additions_alone.map(addition => addition.roads)
        == result.additions.map(addition => addition.roads)
    }
  }

  // That goes from today's town, to that town with just its roads added.
  claim if proposed is some(network) {
    every addition in result.additions_alone {
      addition.is_alone_between(
        result.scenarios[0].selfish,
        outcome.of(with_road_alone(today, network, addition.roads), demands, :selfish, limits),
      )
    }
  }

  changed = proposed else return Study { scenarios: [Scenario.new(today, demands, limits)] }
  (before, after) = parallel.both_complete(
    () => Scenario.new(today, demands, limits),
    () => Scenario.new(changed, demands, limits),
  )
  overall = effect.between(before.selfish, after.selfish)

  // A harmful road can hide in a proposal that helps overall, so each is taken out in turn.
  judged = roads_and_groups(today, changed)
  additions = parallel.map(judged, roads => {
    without = outcome.of(without_road(today, changed, roads), demands, :selfish, limits)
    Addition {
      roads,
      effect: effect.between(without, after.selfish),
      is_settled: without.solution.is_settled,
    }
  })

  // It can also hide behind another change, such as a road that does the same harm.
  is_whole = judged is [only]
    and today.has_same_junctions(changed)
    and with_road_alone(today, changed, only).has_same_links(changed)
  additions_alone = parallel.map(if is_whole { [] } else { judged }, roads => {
    alone = outcome.of(with_road_alone(today, changed, roads), demands, :selfish, limits)
    Addition {
      roads,
      effect: effect.between(before.selfish, alone),
      is_settled: alone.solution.is_settled,
    }
  })

  Study { scenarios: [before, after], effect: overall, additions, additions_alone }
}

spec fn Addition.is_between(self, without: Outcome, whole: Outcome) -> Bool {
  @effect.is_between(without, whole) and @is_settled == without.solution.is_settled
}

spec fn Addition.is_alone_between(self, today: Outcome, alone: Outcome) -> Bool {
  @effect.is_between(today, alone) and @is_settled == alone.solution.is_settled
}

// Whether this link is part of one of the roads, and is open only after the change.
spec fn is_added(before: Network, after: Network, roads: [Text], link: Int) -> Bool {
  after.is_open(link) and not before.is_open(link) and roads.has(after.links[link].road)
}

spec fn are_added_roads(roads: [Text], before: Network, after: Network) -> Bool {
  (every road: Text {
    roads.has(road) == any link in 0..after.links.size { is_added(before, after, [road], link) }
  }) and every at, road in roads { not roads[..at].has(road) }
}

fn added_roads(before: Network, after: Network) -> List<Text> {
  claim are_added_roads(result, before, after)

  var roads = List<Text>()
  for id, link in after.links {
    if link.is_open and not was_open(before, id) { roads.push_unique(link.road) }
  }

  roads
}

// Returns each added road by itself, and then each group. One part of a bypass does nothing alone.
fn roads_and_groups(before: Network, after: Network) -> List<List<Text>> {
  spec groups = group.find_all(before, after, added_roads(before, after))
  claim result.size == added_roads(before, after).size + groups.size
  claim every at, road in added_roads(before, after) { result[at] is [only] and only == road }
  claim result[result.size - groups.size..] == groups

  roads = added_roads(before, after)
  roads.map(road => List.filled(1, road)) + group.find_all(before, after, roads)
}

// Returns the changed network, except that the roads are no more open than they were before.
fn without_road(before: Network, after: Network, roads: [Text]) -> Network {
  claim result.places == after.places and result.links.size == after.links.size
  claim every id, link in after.links {
    identical(result.links[id], Link {
      ..link,
      is_open: link.is_open and not is_added(before, after, roads, id),
    })
  }

  claim identical(result.junctions, after.junctions)
  claim identical(result.through_bans, after.through_bans)

  var network = copy after
  for id, link in after.links {
    if roads.has(link.road) and not was_open(before, id) { network.set_open(id, false) }
  }

  network
}

// Returns today's network, plus the directions of these roads that the change opens and the
// junctions at their ends. The change's other new links keep their ids, but are closed.
fn with_road_alone(before: Network, after: Network, roads: [Text]) -> Network {
  require before.links.size <= after.links.size
  require before.through_bans.added_links.is_empty(), after.through_bans.added_links.is_empty()
  claim result.places == after.places and result.links.size == after.links.size
  claim every id, link in result.links {
    link.from == after.links[id].from and link.to == after.links[id].to
  }

  // No other link is opened, and none is closed.
  claim every id, link in result.links {
    link.is_open == (before.is_open(id) or is_added(before, after, roads, id))
  }

  // The added links have the proposal's settings, and the rest have today's.
  claim every id, link in result.links {
    if is_added(before, after, roads, id) {
      identical(link.curve, after.links[id].curve)
    } else if before.is_open(id) {
      identical(link.curve, before.links[id].curve)
    }
  }

  // Turns onto and off the added links are banned as in the proposal, and the rest as today.
  claim every id, link in result.links {
    every next in 0..result.links.size {
      if is_added(before, after, roads, id) or is_added(before, after, roads, next) {
        link.banned_next.has(next) == after.links[id].banned_next.has(next)
      } else if before.is_open(id) and before.is_open(next) {
        link.banned_next.has(next) == before.links[id].banned_next.has(next)
      }
    }
  }

  // The same goes for through traffic.
  claim every id, link in result.links {
    every next in 0..result.links.size {
      if is_added(before, after, roads, id) or is_added(before, after, roads, next) {
        result.through_bans.cover(id, next, link.to) == after.through_bans.cover(id, next, link.to)
      } else if before.is_open(id) and before.is_open(next) {
        result.through_bans.cover(id, next, link.to) == before.through_bans.cover(id, next, link.to)
      }
    }
  }

  claim are_junctions_alone(result.junctions, before, after, roads)

  var network = copy after
  network.junctions = junctions_alone(before, after, roads)
  network.through_bans = ThroughBans {
    places: before.through_bans.places,
    places_for_added: after.through_bans.places,
  }

  for id, link in after.links {
    invariant every other in 0..after.links.size {
      network.through_bans.added_links.has(other)
        == (other < id and not stays_as_today(before, after, roads, other))
    }

    if not stays_as_today(before, after, roads, id) {
      network.through_bans.added_links.add(id)
      network.set_open(id, link.is_open and roads.has(link.road))
      continue
    }

    earlier = before.links[id]
    network.set_open(id, earlier.is_open)
    network.set_curve(id, earlier.curve)
    network.set_bans(
      id,
      earlier.banned_next.filter(next => stays_as_today(before, after, roads, next))
        + link.banned_next.filter(next => not stays_as_today(before, after, roads, next)),
    )
  }

  network
}

// The roads' ends have the proposal's junctions, and the other places have today's.
spec fn are_junctions_alone(
  junctions: Map<PlaceId, Curve>,
  before: Network,
  after: Network,
  roads: [Text],
) -> Bool {
  every place: PlaceId {
    is_proposed = after.junctions.has(place) and is_end(after.links, roads, place)
    identical(
      junctions.get(place),
      if is_proposed { after.junctions.get(place) } else { before.junctions.get(place) },
    )
  }
}

spec fn is_end(links: [Link], roads: [Text], place: PlaceId) -> Bool {
  any link in links {
    roads.has(link.road) and (link.from == place or link.to == place)
  }
}

fn junctions_alone(before: Network, after: Network, roads: [Text]) -> Map<PlaceId, Curve> {
  claim are_junctions_alone(result, before, after, roads)

  var junctions = copy before.junctions
  for link in after.links {
    if not roads.has(link.road) { continue }
    if after.junctions.get(link.from) is some(curve) { junctions[link.from] = curve }
    if after.junctions.get(link.to) is some(curve) { junctions[link.to] = curve }
  }

  junctions
}

// Whether the link exists today, and isn't a direction of these roads that the change reopens.
fn stays_as_today(before: Network, after: Network, roads: [Text], link: LinkId) -> Bool {
  earlier = before.links.get(link) else return false
  earlier.is_open or not after.links[link].is_open or not roads.has(after.links[link].road)
}

fn was_open(before: Network, link: LinkId) -> Bool {
  link < before.links.size and before.links[link].is_open
}
