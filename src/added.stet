// Finds the roads that a proposal builds or reopens, and builds the two networks that each is
// judged in. A group is judged as one road is, so `roads` here is either one road or one group.
import ./curve { Curve }
import ./group
import ./network { Link, LinkId, Network, PlaceId }
import ./through { ThroughBan }

// Whether this link is part of one of the roads, and is open only after the change.
spec fn is_added(before: Network, after: Network, roads: [Text], link: Int) -> Bool {
  after.is_open(link) and not before.is_open(link) and roads.has(after.links[link].road)
}

spec fn are_added_roads(roads: [Text], before: Network, after: Network) -> Bool {
  (every road: Text {
    roads.has(road) == any link in 0..after.links.size { is_added(before, after, [road], link) }
  }) and every at, road in roads { not roads[..at].has(road) }
}

// Whether the change builds this link or reopens it, and leaves it open.
fn opens(before: Network, after: Network, link: LinkId) -> Bool {
  after.links[link].is_open and not (before.links.get(link)?.is_open else false)
}

fn added_links(before: Network, after: Network, roads: [Text]) -> Set<LinkId> {
  claim every link: LinkId { result.has(link) == is_added(before, after, roads, link) }

  var links = Set<LinkId>()
  for id, link in after.links {
    if opens(before, after, id) and roads.has(link.road) { links.add(id) }
  }

  links
}

fn added_roads(before: Network, after: Network) -> List<Text> {
  claim are_added_roads(result, before, after)

  var roads = List<Text>()
  for id, link in after.links {
    if opens(before, after, id) { roads.push_unique(link.road) }
  }

  roads
}

// Returns each added road by itself, and then each group. One part of a bypass does nothing alone.
pub fn roads_and_groups(before: Network, after: Network) -> List<List<Text>> {
  spec groups = group.find_all(before, after, added_roads(before, after))
  claim result.size == added_roads(before, after).size + groups.size
  claim every at, road in added_roads(before, after) { result[at] is [only] and only == road }
  claim result[result.size - groups.size..] == groups

  roads = added_roads(before, after)
  roads.map(road => List.filled(1, road)) + group.find_all(before, after, roads)
}

// Whether the change does nothing but add these roads.
pub fn are_whole_proposal(before: Network, after: Network, roads: [Text]) -> Bool {
  claim result
    == (before.has_same_junctions(after)
      and with_roads_alone(before, after, roads).has_same_links(after)
      and with_roads_alone(before, after, roads).has_same_bans(after))

  if not before.has_same_junctions(after) { return false }
  alone = with_roads_alone(before, after, roads)
  alone.has_same_links(after) and alone.has_same_bans(after)
}

// Returns the changed network, except that the roads are no more open than they were before.
pub fn without_roads(before: Network, after: Network, roads: [Text]) -> Network {
  claim result.places == after.places and result.links.size == after.links.size
  claim every id, link in after.links {
    identical(result.links[id], Link {
      ..link,
      is_open: link.is_open and not is_added(before, after, roads, id),
    })
  }

  claim identical(result.junctions, after.junctions)
  claim identical(result.through_bans, after.through_bans)

  var network = copy after
  for link in added_links(before, after, roads) { network.set_open(link, false) }
  network
}

// Returns today's network, plus the directions of these roads that the change opens and the
// junctions at their ends. The change's other new links keep their ids, but are closed.
pub fn with_roads_alone(before: Network, after: Network, roads: [Text]) -> Network {
  require before.links.size <= after.links.size
  claim result.places == after.places and result.links.size == after.links.size
  claim every id, link in result.links {
    link.from == after.links[id].from and link.to == after.links[id].to
  }

  // No other link is opened, and none is closed.
  claim every id, link in result.links {
    link.is_open == (before.is_open(id) or is_added(before, after, roads, id))
  }

  // The added links have the proposal's settings, and the rest have today's.
  claim every id, link in result.links {
    if is_added(before, after, roads, id) {
      identical(link.curve, after.links[id].curve)
    } else if before.is_open(id) {
      identical(link.curve, before.links[id].curve)
    }
  }

  // Turns onto and off the added links are banned as in the proposal, and the rest as today.
  claim every id, link in result.links {
    every next in 0..result.links.size {
      if is_added(before, after, roads, id) or is_added(before, after, roads, next) {
        link.banned_next.has(next) == after.links[id].banned_next.has(next)
      } else if before.is_open(id) and before.is_open(next) {
        link.banned_next.has(next) == before.links[id].banned_next.has(next)
      }
    }
  }

  // The same goes for through traffic.
  claim every id, link in result.links {
    every next in 0..result.links.size {
      if is_added(before, after, roads, id) or is_added(before, after, roads, next) {
        result.bans_through(id, next) == after.through_bans.has(link.to)
      } else if before.is_open(id) and before.is_open(next) {
        result.bans_through(id, next) == before.through_bans.has(link.to)
      }
    }
  }

  claim are_junctions_alone(result.junctions, before, after, roads)

  added = added_links(before, after, roads)
  as_proposed = with_new_links(before, after, added)
  var network = copy after
  network.junctions = junctions_alone(before, after, roads)
  network.through_bans = through_bans_alone(before, after, Frozen.of(as_proposed))
  for id, link in after.links {
    if as_proposed.has(id) {
      network.set_open(id, added.has(id))
      continue
    }

    earlier = before.links[id]
    network.set_open(id, earlier.is_open)
    network.set_curve(id, earlier.curve)
    network.set_bans(
      id,
      earlier.banned_next.filter(next => not as_proposed.has(next))
        + link.banned_next.filter(next => as_proposed.has(next)),
    )
  }

  network
}

// A new link that stays closed has no bans of today's to go by, so it keeps the proposal's, as an
// added one does. That way it doesn't keep one road from being the whole proposal.
fn with_new_links(before: Network, after: Network, added: Set<LinkId>) -> Set<LinkId> {
  claim every link: LinkId {
    result.has(link) == (added.has(link) or before.links.size <= link < after.links.size)
  }

  var links = copy added
  for id in before.links.size..after.links.size { links.add(id) }
  links
}

// Turns onto and off these links go by the places that the proposal closes to through traffic, and
// the rest go by those that are closed today.
fn through_bans_alone(
  before: Network,
  after: Network,
  links: Frozen<Set<LinkId>>,
) -> Map<PlaceId, ThroughBan> {
  claim every place: PlaceId {
    (is_closed_before, is_closed_after) =
      (before.through_bans.has(place), after.through_bans.has(place))
    match result.get(place) {
      none => not is_closed_before and not is_closed_after
      some(:every_turn) => is_closed_before and is_closed_after
      some(:turns_with(these)) =>
        is_closed_after and not is_closed_before and identical(these, links)
      some(:turns_without(these)) =>
        is_closed_before and not is_closed_after and identical(these, links)
    }
  }

  var bans = Map<PlaceId, ThroughBan>()
  for place, _ in before.through_bans { bans[place] = :turns_without(links) }
  for place, _ in after.through_bans {
    bans[place] = if before.through_bans.has(place) { :every_turn } else { :turns_with(links) }
  }

  bans
}

// The roads' ends have the proposal's junctions, and the other places have today's.
spec fn are_junctions_alone(
  junctions: Map<PlaceId, Curve>,
  before: Network,
  after: Network,
  roads: [Text],
) -> Bool {
  every place: PlaceId {
    is_proposed = after.junctions.has(place) and any road in roads { after.ends_at(road, place) }
    identical(
      junctions.get(place),
      if is_proposed { after.junctions.get(place) } else { before.junctions.get(place) },
    )
  }
}

fn junctions_alone(before: Network, after: Network, roads: [Text]) -> Map<PlaceId, Curve> {
  claim are_junctions_alone(result, before, after, roads)

  var junctions = copy before.junctions
  for link in after.links {
    if not roads.has(link.road) { continue }
    if after.junctions.get(link.from) is some(curve) { junctions[link.from] = curve }
    if after.junctions.get(link.to) is some(curve) { junctions[link.to] = curve }
  }

  junctions
}
