// Finds the places in a proposal that may be misspelled.
import ./network { Network, PlaceId }

// A new place that only one road touches, whether that's open or closed.
pub data LooseEnd { place: PlaceId, road: Text }

// Today's network has just the places that the town's roads and trips touch. The proposed one has
// those, and then the new ones in the order that they were first named.
pub fn find_all(today: Network, proposed: Network) -> List<LooseEnd> {
  var roads_at = List.filled(proposed.places.size, Set<Text>())
  for link in proposed.links[today.links.size..] {
    roads_at[link.from].add(link.road)
    roads_at[link.to].add(link.road)
  }

  var found = List<LooseEnd>()
  for place in today.places.size..proposed.places.size {
    if roads_at[place].keys() is [road] { found.push(LooseEnd { place, road }) }
  }

  found
}
