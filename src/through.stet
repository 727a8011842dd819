// The places that are closed to through traffic. That's kept apart from the bans on single turns,
// which apply again once it's lifted.
import ./network { LinkId, PlaceId }

pub data ThroughBans {
  places: Set<PlaceId> = Set(),

  // When a road is judged alone, turns onto and off its added links go by the proposal's places.
  added_links: Set<LinkId> = Set(),
  places_for_added: Set<PlaceId> = Set(),
}

// Whether they ban the turn from one link onto the next, which meet at this place.
pub fn ThroughBans.cover(self, link: LinkId, next: LinkId, at: PlaceId) -> Bool {
  claim if @added_links.is_empty() { result == @places.has(at) }

  if @added_links.has(link) or @added_links.has(next) {
    @places_for_added.has(at)
  } else {
    @places.has(at)
  }
}

pub fn ThroughBans.may_cover(self, at: PlaceId) -> Bool {
  @places.has(at) or @places_for_added.has(at)
}
