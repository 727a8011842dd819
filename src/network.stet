// The road network, and what makes a route legal on it. The parts in network/ number its sites,
// specify a route's cost, mirror a network, and compare two.
import ./curve { Curve }
import ./through { ThroughBan }

part network/sites, network/route_cost, network/mirror, network/comparison

// Positions in `Network.places` and `Network.links`.
pub type PlaceId = Size
pub type LinkId = Size

// A junction or a neighborhood.
pub data Place { name: Text, exits: List<LinkId> = [] }

// One direction of a road.
pub data Link {
  road: Text,
  from: PlaceId,
  to: PlaceId,
  curve: Curve,
  is_open: Bool = true,
  banned_next: List<LinkId> = [],  // the links that may not be taken straight after this one
}

// Places and links are never removed, so an id means the same before and after a proposed change.
pub type Network {
  pub readonly places: List<Place>,
  pub readonly links: List<Link>,
  pub junctions: Map<PlaceId, Curve> = Map(),  // Other places are free to pass.
  pub through_bans: Map<PlaceId, ThroughBan> = Map(),
}
  // A place's exits are exactly the links that start there.
  claim every id, link in @links {
    link.from < @places.size and @places[link.from].exits.has(id)
  }
  claim every id, place in @places {
    every exit in place.exits { exit < @links.size and @links[exit].from == id }
  }

  claim every link in @links { link.to < @places.size }
  claim every link in @links {
    every next in link.banned_next { next < @links.size }
  }

pub fn Network.new() -> Network { Network { places: [], links: [] } }

pub fn Network.add_place(edit self, name: Str) -> PlaceId {
  @places.push(Place { name })
  @places.size - 1
}

pub fn Network.add_link(edit self, road: Str, from: PlaceId, to: PlaceId, curve: Curve) -> LinkId {
  require from < @places.size, to < @places.size

  id = @links.size
  @links.push(Link { road, from, to, curve })
  @places[from].exits.push(id)
  id
}

pub fn Network.set_curve(edit self, link: LinkId, curve: Curve) { @links[link].curve = curve }

pub fn Network.set_open(edit self, link: LinkId, is_open: Bool) { @links[link].is_open = is_open }

pub fn Network.ban_turn(edit self, link: LinkId, next: LinkId) {
  require next < @links.size

  @links[link].banned_next.push_unique(next)
}

pub fn Network.allow_turn(edit self, link: LinkId, next: LinkId) {
  @links[link].banned_next.retain(banned => banned != next)
}

pub fn Network.set_bans(edit self, link: LinkId, take banned_next: List<LinkId>) {
  proved require every next in banned_next { next < @links.size }

  @links[link].banned_next = banned_next
}

// Whether any kind of ban covers the turn from one link onto another that starts at its end.
pub fn Network.bans(self, link: LinkId, next: LinkId) -> Bool {
  require link < @links.size

  @links[link].banned_next.has(next) or @bans_through(link, next)
}

// Whether a ban on through traffic covers that turn.
pub fn Network.bans_through(self, link: LinkId, next: LinkId) -> Bool {
  require link < @links.size
  claim if not @through_bans.has(@links[link].to) { not result }
  claim if @through_bans.get(@links[link].to) is some(:every_turn) { result }

  @through_bans.get(@links[link].to) is some(ban) and ban.covers(link, next)
}

pub spec fn Network.is_named(self, place: Int, name: Str) -> Bool {
  0 <= place < @places.size and @places[place].name == name
}

pub spec fn Network.name_of(self, place: Int) -> Text { @places.get(place)?.name else "" }

pub spec fn Network.is_open(self, link: Int) -> Bool {
  0 <= link < @links.size and @links[link].is_open
}

// Whether the road has this place at either end, open or closed.
pub spec fn Network.ends_at(self, road: Text, place: PlaceId) -> Bool {
  any link in @links {
    link.road == road and (link.from == place or link.to == place)
  }
}

// Whether a driver on `link` may go on to `next`: both are open, they meet, the turn isn't banned,
// and the place isn't closed to through traffic.
pub spec fn Network.may_turn(self, link: Int, next: Int) -> Bool {
  @is_open(link)
    and @is_open(next)
    and @links[link].to == @links[next].from
    and not @links[link].banned_next.has(next)
    and not @bans_through(link, next)
}

// Whether these links lead from one place to the other, with no closed road and no banned turn. A
// trip that stays in one place needs no links.
pub spec fn Network.is_route(self, from: PlaceId, to: PlaceId, route: [LinkId]) -> Bool {
  if route.is_empty() { return from == to }
  (every link in route { @is_open(link) })
    and (every i in 1..route.size { @may_turn(route[i - 1], route[i]) })
    and @links[route[0]].from == from
    and @links[route[route.size - 1]].to == to
}

pub spec fn Network.is_cut_off(self, from: PlaceId, to: PlaceId) -> Bool {
  every route: List<LinkId> { not @is_route(from, to, route) }
}
