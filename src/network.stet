// The road network, and what makes a route legal on it.
import ./curve { Curve }
import ./through { ThroughBans }

// Positions in `Network.places` and `Network.links`.
pub type PlaceId = Size
pub type LinkId = Size

// A site is anything that takes time: each link, under its own id, and then each junction that has
// settings. Lists of flows and costs have an item for each site.
pub type SiteId = Size

// A junction or a neighborhood.
pub data Place { name: Text, exits: List<LinkId> = [] }

// One direction of a road.
pub data Link {
  road: Text,
  from: PlaceId,
  to: PlaceId,
  curve: Curve,
  is_open: Bool = true,
  banned_next: List<LinkId> = [],  // the links that may not be taken straight after this one
}

// Places and links are never removed, so an id means the same before and after a proposed change.
pub type Network {
  pub readonly places: List<Place>,
  pub readonly links: List<Link>,
  pub junctions: Map<PlaceId, Curve> = Map(),  // Other places are free to pass.
  pub through_bans: ThroughBans = ThroughBans {},
}
  // A place's exits are exactly the links that start there.
  claim every id, link in @links {
    link.from < @places.size and @places[link.from].exits.has(id)
  }
  claim every id, place in @places {
    every exit in place.exits { exit < @links.size and @links[exit].from == id }
  }

  claim every link in @links { link.to < @places.size }
  claim every link in @links {
    every next in link.banned_next { next < @links.size }
  }

pub fn Network.new() -> Network { Network { places: [], links: [] } }

pub fn Network.add_place(edit self, name: Str) -> PlaceId {
  @places.push(Place { name })
  @places.size - 1
}

pub fn Network.add_link(edit self, road: Str, from: PlaceId, to: PlaceId, curve: Curve) -> LinkId {
  require from < @places.size, to < @places.size

  id = @links.size
  @links.push(Link { road, from, to, curve })
  @places[from].exits.push(id)
  id
}

pub fn Network.set_curve(edit self, link: LinkId, curve: Curve) { @links[link].curve = curve }

pub fn Network.set_open(edit self, link: LinkId, is_open: Bool) { @links[link].is_open = is_open }

pub fn Network.ban_turn(edit self, link: LinkId, next: LinkId) {
  require next < @links.size

  @links[link].banned_next.push_unique(next)
}

pub fn Network.allow_turn(edit self, link: LinkId, next: LinkId) {
  @links[link].banned_next.retain(banned => banned != next)
}

pub fn Network.set_bans(edit self, link: LinkId, take banned_next: List<LinkId>) {
  proved require every next in banned_next { next < @links.size }

  @links[link].banned_next = banned_next
}

// Returns the network with every link and every ban turned around. Each site keeps its id.
pub fn Network.mirrored(self) -> Network {
  claim result.mirrors(self)

  places = @places.map(place => Place { name: place.name })
  var mirror = Network { places, links: [], junctions: @junctions, through_bans: @through_bans }
  for id, link in @links {
    invariant mirror.links.size == id and mirror.has_opposite_links(self)

    _ = mirror.add_link(link.road, link.to, link.from, link.curve)
    mirror.set_open(id, link.is_open)
  }

  for id, banned in @banned_before() {
    invariant mirror.links.size == @links.size and mirror.has_opposite_links(self)
    invariant every next in 0..id {
      every link in 0..@links.size {
        mirror.links[next].banned_next.has(link) == @links[link].banned_next.has(next)
      }
    }

    mirror.set_bans(id, banned)
  }

  mirror
}

// Returns, for each link, those that it may not be taken straight after.
fn Network.banned_before(self) -> List<List<LinkId>> {
  claim result.size == @links.size
  claim every next, earlier in result {
    every link: LinkId {
      earlier.has(link) == (link < @links.size and @links[link].banned_next.has(next))
    }
  }

  var banned = List.filled(@links.size, List<LinkId>())
  for id, link in @links {
    for done, next in link.banned_next {
      invariant every onto, earlier in banned {
        every other: LinkId {
          earlier.has(other)
            == ((other < id and @links[other].banned_next.has(onto))
              or (other == id and link.banned_next[..done].has(onto)))
        }
      }

      banned[next].push(id)
    }
  }

  banned
}

pub spec fn Network.mirrors(self, other: Network) -> Bool {
  @links.size == other.links.size
    and @has_opposite_links(other)
    and identical(@junctions, other.junctions)
    and every link in 0..@links.size {
      every next in 0..@links.size { @may_turn(next, link) == other.may_turn(link, next) }
    }
}

spec fn Network.has_opposite_links(self, other: Network) -> Bool {
  @links.size <= other.links.size and every id, link in @links {
    twin = other.links[id]
    link.from == twin.to and link.to == twin.from and link.is_open == twin.is_open
  }
}

pub fn Network.site_count(self) -> Size { @links.size + @junctions.size }

pub fn Network.site_curves(self) -> List<Curve> {
  claim result.size == @links.size + @junctions.size

  @links.map(link => link.curve) + @junctions.values()
}

// Returns none if the place is free.
pub fn Network.junction_at(self, place: PlaceId) -> SiteId? {
  claim (result is none) == not @junctions.has(place)

  // The site is that junction's alone, and has its settings.
  claim if result is some(site) {
    site >= @links.size
      and @junctions.keys().get(site - @links.size) == place
      and identical(@junctions.values().get(site - @links.size), @junctions.get(place))
  }

  position = try @junctions.position(place)
  @links.size + position
}

// Returns a junction for each time that the route passes one.
pub fn Network.junctions_on(self, route: [LinkId]) -> List<SiteId> {
  // Each pass counts exactly once, and starting or ending at a place isn't one.
  claim every junction: SiteId {
    result.count(site => site == junction)
      == route[min(1, route.size)..].count(link => @junction_before(link) == junction)
  }

  if route.is_empty() or @junctions.is_empty() { return [] }
  route[1..].filter_map(link => @junction_at(@links[link].from))
}

spec fn Network.junction_before(self, link: Int) -> SiteId? {
  @junction_at(try @links.get(link)?.from)
}

// Whether any kind of ban covers the turn from one link onto another that starts at its end.
pub fn Network.bans(self, link: LinkId, next: LinkId) -> Bool {
  require link < @links.size

  @links[link].banned_next.has(next) or @through_bans.cover(link, next, at: @links[link].to)
}

// It doesn't matter how a turn came to be banned, or whether the usual delay is written out.
pub fn Network.has_same_links(self, other: Network) -> Bool {
  claim result
    == (@links.size == other.links.size and every id, link in @links {
      twin = other.links[id]
      (link.road, link.from, link.to) == (twin.road, twin.from, twin.to)
        and link.curve.has_same_settings(twin.curve)
        and link.is_open == twin.is_open
        and every next in @places[link.to].exits { @bans(id, next) == other.bans(id, next) }
    })

  if @links.size != other.links.size { return false }
  for id, link in @links {
    twin = other.links[id]
    if (Link { ..link, curve: twin.curve, banned_next: twin.banned_next }) != twin { return false }
    if not link.curve.has_same_settings(twin.curve) { return false }

    // Trying every turn is slow where many roads meet.
    has_through_ban = @through_bans.may_cover(link.to) or other.through_bans.may_cover(link.to)
    if link.banned_next == twin.banned_next and not has_through_ban { continue }
    if @places[link.to].exits.any(next => @bans(id, next) != other.bans(id, next)) { return false }
  }

  true
}

pub fn Network.has_same_junctions(self, other: Network) -> Bool {
  other.junctions.all((place, _) => @junctions.has(place)) and @junctions.all((place, curve) => {
    other.junctions.get(place) is some(twin) and curve.has_same_settings(twin)
  })
}

pub spec fn Network.is_named(self, place: Int, name: Str) -> Bool {
  0 <= place < @places.size and @places[place].name == name
}

pub spec fn Network.name_of(self, place: Int) -> Text { @places.get(place)?.name else "" }

pub spec fn Network.has_places_of(self, earlier: Network) -> Bool {
  every id, place in earlier.places { @is_named(id, place.name) }
}

pub spec fn Network.has_links_of(self, earlier: Network) -> Bool {
  earlier.links.size <= @links.size and every id, link in earlier.links {
    @links[id].road == link.road and @links[id].from == link.from and @links[id].to == link.to
  }
}

pub spec fn Network.is_open(self, link: Int) -> Bool {
  0 <= link < @links.size and @links[link].is_open
}

// Whether the road has this place at either end, open or closed.
pub spec fn Network.ends_at(self, road: Text, place: PlaceId) -> Bool {
  any link in @links {
    link.road == road and (link.from == place or link.to == place)
  }
}

// Whether a driver on `link` may go on to `next`: both are open, they meet, the turn isn't banned,
// and the place isn't closed to through traffic.
pub spec fn Network.may_turn(self, link: Int, next: Int) -> Bool {
  @is_open(link)
    and @is_open(next)
    and @links[link].to == @links[next].from
    and not @links[link].banned_next.has(next)
    and not @through_bans.cover(link, next, at: @links[link].to)
}

// Whether these links lead from one place to the other, with no closed road and no banned turn. A
// trip that stays in one place needs no links.
pub spec fn Network.is_route(self, from: PlaceId, to: PlaceId, route: [LinkId]) -> Bool {
  if route.is_empty() { return from == to }
  (every link in route { @is_open(link) })
    and (every i in 1..route.size { @may_turn(route[i - 1], route[i]) })
    and @links[route[0]].from == from
    and @links[route[route.size - 1]].to == to
}

pub spec fn Network.is_cut_off(self, from: PlaceId, to: PlaceId) -> Bool {
  every route: List<LinkId> { not @is_route(from, to, route) }
}

pub type End = origin | destination

// A route's cost, added up from one of its ends. The two sums differ only in how they round.
pub spec fn cost_from(end: End, network: Network, costs: [F64], route: [LinkId]) -> F64 {
  match end {
    :origin => route_cost(network, costs, route)
    :destination => backward_cost(network, costs, route)
  }
}

// Each link counts once, and so does the junction between it and the link before. They're added up
// in the order that they're driven, and round as floats do.
pub spec fn route_cost(network: Network, costs: [F64], route: [LinkId]) -> F64 {
  last = route.last() else return 0
  step = if route.size == 1 { costs.get(last) else 0 } else { onward_cost(network, costs, last) }
  route_cost(network, costs, route[..route.size - 1]) + step
}

// The same links and junctions, added up from the last to the first.
pub spec fn backward_cost(network: Network, costs: [F64], route: [LinkId]) -> F64 {
  first = route.first() else return 0
  drive = costs.get(first) else 0
  junction = if route.size == 1 { none } else { network.junction_before(route[1]) }
  step = if junction is some(site) { (costs.get(site) else 0) + drive } else { drive }
  backward_cost(network, costs, route[1..]) + step
}

// The cost of passing the place where a link starts, and then driving the link.
pub spec fn onward_cost(network: Network, costs: [F64], link: Int) -> F64 {
  opaque

  claim if (every cost in costs { cost >= 0 }) { 0 <= (costs.get(link) else 0) <= result }

  drive = costs.get(link) else 0
  junction = network.junction_before(link) else return drive
  (costs.get(junction) else 0) + drive
}
