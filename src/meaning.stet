// What the lines of a file mean, in the planner's names. The claims in town.stet compare the town
// that's built with this, so it mustn't share any code with that.
import ./network { Link, LinkId, Network }
import ./statement { Statement, Stretch, Turn }

// The lines that say something, in order.
pub spec fn statements(lines: [Str]) -> [Statement] {
  last = lines.last() else return []
  earlier = statements(lines[..lines.size - 1])
  if statement.parse(last) returns some(parsed) { earlier + [parsed] } else { earlier }
}

// The network has just the roads that these lines build, and just their closures and bans. This
// leaves out each road's minutes, capacity, delay and power.
pub spec fn describe(lines: [Statement], network: Network) -> Bool {
  has_distinct_names(network)
    and has_roads_of(lines, network)
    and has_closures_of(lines, network)
    and has_bans_of(lines, network)
}

// No route uses a road that a line closed, unless a later line opened it.
pub proof fn closures_are_obeyed(lines: [Statement], network: Network, at: Size, link: LinkId) {
  require describe(lines, network), at < lines.size, network.is_open(link)

  spec way = way_of(network, network.links[link])
  claim if lines[at] is :close(closed) and is_in_stretch(way, closed) {
    any later in lines[at..] { later is :open(opened) and is_in_stretch(way, opened) }
  }
}

// No route takes a turn that a line banned, unless a later line allowed it.
pub proof fn bans_are_obeyed(
  lines: [Statement],
  network: Network,
  at: Size,
  link: LinkId,
  next: LinkId,
) {
  require describe(lines, network), at < lines.size, network.may_turn(link, next)

  spec way = way_of(network, network.links[link])
  spec onto = way_of(network, network.links[next])
  claim if lines[at] is :ban(banned) and is_turn(way, onto, banned) {
    any later in lines[at..] { later is :allow(allowed) and is_turn(way, onto, allowed) }
  }
}

spec fn has_distinct_names(network: Network) -> Bool {
  every id, place in network.places {
    every other in 0..id { not network.is_named(other, place.name) }
  }
}

pub spec fn has_roads_of(lines: [Statement], network: Network) -> Bool {
  every way: Way {
    (any link in network.links { way_of(network, link) == way })
      == any line in lines { builds(line, way) }
  }
}

pub spec fn has_closures_of(lines: [Statement], network: Network) -> Bool {
  every link in network.links { link.is_open == not is_closed(lines, way_of(network, link)) }
}

pub spec fn has_bans_of(lines: [Statement], network: Network) -> Bool {
  every link in network.links {
    every id, next in network.links {
      link.banned_next.has(id) == is_banned(lines, way_of(network, link), way_of(network, next))
    }
  }
}

pub spec fn trips_between(lines: [Statement], from: Text, to: Text) -> Int {
  lines.sum(line => if line is :trips(start, end, count) and start == from and end == to {
    count
  } else {
    0
  })
}

// One direction of a road.
pub data Way { road: Text, from: Text, to: Text }

pub spec fn way_of(network: Network, link: Link) -> Way {
  Way { road: link.road, from: network.name_of(link.from), to: network.name_of(link.to) }
}

pub spec fn builds(line: Statement, way: Way) -> Bool {
  line is :road(road)
    and road.name == way.road
    and ((road.from, road.to) == (way.from, way.to)
      or (road.is_two_way and (road.to, road.from) == (way.from, way.to)))
}

// The last line that closes or opens it decides.
pub spec fn is_closed(lines: [Statement], way: Way) -> Bool {
  last = lines.last() else return false
  match last {
    :close(stretch) if is_in_stretch(way, stretch) => true
    :open(stretch) if is_in_stretch(way, stretch) => false
    else => is_closed(lines[..lines.size - 1], way)
  }
}

// The last line that bans or allows it decides.
pub spec fn is_banned(lines: [Statement], way: Way, next: Way) -> Bool {
  last = lines.last() else return false
  match last {
    :ban(turn) if is_turn(way, next, turn) => true
    :allow(turn) if is_turn(way, next, turn) => false
    else => is_banned(lines[..lines.size - 1], way, next)
  }
}

pub spec fn is_in_stretch(way: Way, stretch: Stretch) -> Bool {
  stretch.road == way.road and (stretch.from is none or stretch.from == way.from)
}

pub spec fn is_turn(way: Way, next: Way, turn: Turn) -> Bool {
  turn.road == way.road and turn.onto == next.road and turn.at == way.to and turn.at == next.from
}
