// Finds the added roads that are parts of one scheme, such as a bypass that's written as a chain.
import graph
import ./network { Network, PlaceId }

// Returns each group of two or more of these roads. They keep their order within a group, and the
// groups are in the order of their first roads.
pub fn find_all(today: Network, proposed: Network, roads: [Text]) -> List<List<Text>> {
  claim every group in result {
    group.size > 1 and every road in group { roads.has(road) }
  }

  // Any two roads that meet are in a group together.
  claim every road in roads {
    every other in roads {
      if road != other and meet(today, proposed, road, other) {
        any group in result { group.has(road) and group.has(other) }
      }
    }
  }

  // No group stops partway along a chain.
  claim every group in result {
    every road in group {
      every other in roads {
        if meet(today, proposed, road, other) { group.has(other) }
      }
    }
  }

  served = served_places(today)
  labels = labels_of(roads.map(road => unserved_ends(proposed, served, road)))
  by_label = roads.group_by(road => labels[roads.find(road) else panic("it's one of them")])
  by_label.values().filter(group => group.size > 1)
}

// Whether both roads end at a place that no open road touches today.
spec fn meet(today: Network, proposed: Network, road: Text, other: Text) -> Bool {
  any place: PlaceId {
    proposed.ends_at(road, place) and proposed.ends_at(other, place) and not is_served(today, place)
  }
}

spec fn is_served(network: Network, place: PlaceId) -> Bool {
  any link in network.links { link.is_open and (link.from == place or link.to == place) }
}

fn served_places(network: Network) -> Set<PlaceId> {
  claim every place: PlaceId { result.has(place) == is_served(network, place) }

  var served = Set<PlaceId>()
  for link in network.links {
    if link.is_open { served.extend([link.from, link.to]) }
  }

  served
}

fn unserved_ends(proposed: Network, served: Set<PlaceId>, road: Text) -> List<PlaceId> {
  claim every place: PlaceId {
    result.has(place) == (proposed.ends_at(road, place) and not served.has(place))
  }

  var ends = List<PlaceId>()
  for link in proposed.links {
    if link.road == road { ends += [link.from, link.to] }
  }

  ends.filter(place => not served.has(place))
}

// Given each road's ends, gives the same label to the roads that are joined by them.
fn labels_of(ends: [List<PlaceId>]) -> List<Size> {
  claim result.size == ends.size
  claim every road, places in ends {
    every other in 0..road {
      if places.any(place => ends[other].has(place)) { result[road] == result[other] }
    }
  }

  var joined = graph.UnionFind.new()
  for road, places in ends {
    for other in 0..road {
      invariant every done in 0..road { is_joined_below(done, joined, ends, done) }
      invariant is_joined_below(other, joined, ends, road)

      if places.any(place => ends[other].has(place)) { _ = joined.union(road, other) }
    }
  }

  joined.labels(ends.size)
}

spec fn is_joined_below(
  limit: Int,
  joined: graph.UnionFind,
  ends: [List<PlaceId>],
  road: Int,
) -> Bool {
  every other in 0..limit {
    if ends[road].any(place => ends[other].has(place)) {
      joined.smallest_in_set(road) == joined.smallest_in_set(other)
    }
  }
}
