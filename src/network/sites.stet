// Numbers the links and junctions together, so that one list can hold all their flows or costs.
part of network

// A site is anything that takes time: each link, under its own id, and then each junction that has
// settings. Lists of flows and costs have an item for each site.
pub type SiteId = Size

pub fn Network.site_count(self) -> Size { @links.size + @junctions.size }

pub fn Network.site_curves(self) -> List<Curve> {
  claim result.size == @links.size + @junctions.size

  @links.map(link => link.curve) + @junctions.values()
}

// Returns none if the place is free.
pub fn Network.junction_at(self, place: PlaceId) -> SiteId? {
  claim (result is none) == not @junctions.has(place)

  // The site is that junction's alone, and has its settings.
  claim if result is some(site) {
    site >= @links.size
      and @junctions.keys().get(site - @links.size) == place
      and identical(@junctions.values().get(site - @links.size), @junctions.get(place))
  }

  position = try @junctions.position(place)
  @links.size + position
}

// Returns a junction for each time that the route passes one.
pub fn Network.junctions_on(self, route: [LinkId]) -> List<SiteId> {
  // Each pass counts exactly once, and starting or ending at a place isn't one.
  claim every junction: SiteId {
    result.count(site => site == junction)
      == route[min(1, route.size)..].count(link => @junction_before(link) == junction)
  }

  if route.is_empty() or @junctions.is_empty() { return [] }
  route[1..].filter_map(link => @junction_at(@links[link].from))
}

spec fn Network.junction_before(self, link: Int) -> SiteId? {
  @junction_at(try @links.get(link)?.from)
}
