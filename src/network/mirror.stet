// A network's mirror image, in which a route to a place is a route from it.
part of network

// Returns the network with every link and every ban turned around. Each site keeps its id.
pub fn Network.mirrored(self) -> Network {
  claim result.mirrors(self)

  places = @places.map(place => Place { name: place.name })
  var mirror = Network { places, links: [], junctions: @junctions, through_bans: @through_bans }
  for id, link in @links {
    invariant mirror.links.size == id and mirror.has_opposite_links(self)

    _ = mirror.add_link(link.road, link.to, link.from, link.curve)
    mirror.set_open(id, link.is_open)
  }

  for id, banned in @banned_before() {
    invariant mirror.links.size == @links.size and mirror.has_opposite_links(self)
    invariant every next in 0..id {
      every link in 0..@links.size {
        mirror.links[next].banned_next.has(link) == @links[link].banned_next.has(next)
      }
    }

    mirror.set_bans(id, banned)
  }

  mirror
}

// Returns, for each link, those that it may not be taken straight after.
fn Network.banned_before(self) -> List<List<LinkId>> {
  claim result.size == @links.size
  claim every next, earlier in result {
    every link: LinkId {
      earlier.has(link) == (link < @links.size and @links[link].banned_next.has(next))
    }
  }

  var banned = List.filled(@links.size, List<LinkId>())
  for id, link in @links {
    for done, next in link.banned_next {
      invariant every onto, earlier in banned {
        every other: LinkId {
          earlier.has(other)
            == ((other < id and @links[other].banned_next.has(onto))
              or (other == id and link.banned_next[..done].has(onto)))
        }
      }

      banned[next].push(id)
    }
  }

  banned
}

pub spec fn Network.mirrors(self, other: Network) -> Bool {
  @links.size == other.links.size
    and @has_opposite_links(other)
    and identical(@junctions, other.junctions)
    and every link in 0..@links.size {
      every next in 0..@links.size { @may_turn(next, link) == other.may_turn(link, next) }
    }
}

spec fn Network.has_opposite_links(self, other: Network) -> Bool {
  @links.size <= other.links.size and every id, link in @links {
    twin = other.links[id]
    link.from == twin.to and link.to == twin.from and link.is_open == twin.is_open
  }
}
