// Finds the added roads that are parts of one scheme, such as a bypass that's written as a chain.
import graph
import ./network { Network, PlaceId }

// Returns each group of two or more of these roads. They keep their order within a group, and the
// groups are in the order of their first roads.
pub fn find_all(today: Network, proposed: Network, roads: [Text]) -> List<List<Text>> {
  var served = Set<PlaceId>()
  for link in today.links {
    if link.is_open { served.extend([link.from, link.to]) }
  }

  labels = labels_of(roads.map(road => unserved_ends(proposed, served, road)))
  by_label = roads.group_by(road => labels[roads.find(road) else panic("it's one of them")])
  by_label.values().filter(group => group.size > 1)
}

fn unserved_ends(proposed: Network, served: Set<PlaceId>, road: Text) -> List<PlaceId> {
  var ends = List<PlaceId>()
  for link in proposed.links {
    if link.road == road { ends += [link.from, link.to] }
  }

  ends.filter(place => not served.has(place))
}

// Given each road's ends, gives the same label to the roads that are joined by them.
fn labels_of(ends: [List<PlaceId>]) -> List<Size> {
  var joined = graph.UnionFind.new()
  for road, places in ends {
    for other in 0..road {
      if places.any(place => ends[other].has(place)) { _ = joined.union(road, other) }
    }
  }

  joined.labels(ends.size)
}
