// Compares two networks that number their places and links alike, as a town and its proposal do.
part of network

// This leaves out the bans. It doesn't matter whether the usual delay is written out.
pub fn Network.has_same_links(self, other: Network) -> Bool {
  claim result
    == (@links.size == other.links.size and every id, link in @links {
      twin = other.links[id]
      (link.road, link.from, link.to) == (twin.road, twin.from, twin.to)
        and link.curve.has_same_settings(twin.curve)
        and link.is_open == twin.is_open
    })

  if @links.size != other.links.size { return false }
  for id, link in @links {
    twin = other.links[id]
    if link.road != twin.road or link.from != twin.from or link.to != twin.to { return false }
    if link.is_open != twin.is_open or not link.curve.has_same_settings(twin.curve) { return false }
  }

  true
}

// It doesn't matter how a turn came to be banned.
pub fn Network.has_same_bans(self, other: Network) -> Bool {
  require @links.size == other.links.size
  claim result == every id, link in @links {
    every next in @places[link.to].exits { @bans(id, next) == other.bans(id, next) }
  }

  for id, link in @links {
    // Trying every turn is slow where many roads meet.
    twin = other.links[id]
    is_written_alike = link.banned_next == twin.banned_next
      and @through_bans.get(link.to) == other.through_bans.get(twin.to)
    if is_written_alike { continue }
    if @places[link.to].exits.any(next => @bans(id, next) != other.bans(id, next)) { return false }
  }

  true
}

pub fn Network.has_same_junctions(self, other: Network) -> Bool {
  other.junctions.all((place, _) => @junctions.has(place)) and @junctions.all((place, curve) => {
    other.junctions.get(place) is some(twin) and curve.has_same_settings(twin)
  })
}

pub spec fn Network.has_places_of(self, earlier: Network) -> Bool {
  every id, place in earlier.places { @is_named(id, place.name) }
}

pub spec fn Network.has_links_of(self, earlier: Network) -> Bool {
  earlier.links.size <= @links.size and every id, link in earlier.links {
    @links[id].road == link.road and @links[id].from == link.from and @links[id].to == link.to
  }
}
