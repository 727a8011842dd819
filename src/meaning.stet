// What the lines of a file mean, in the planner's names. The claims in town.stet compare the town
// that's built with this, so it mustn't share any code with that.
import ./curve { Curve }
import ./network { Link, LinkId, Network }
import ./statement { Settings, Statement, Stretch, Turn }

// The lines that say something, in order.
pub spec fn statements(lines: [Str]) -> [Statement] {
  last = lines.last() else return []
  earlier = statements(lines[..lines.size - 1])
  if statement.parse(last) returns some(parsed) { earlier + [parsed] } else { earlier }
}

// The network has just the roads that these lines build, and just their closures, bans and
// junctions. This leaves out each road's minutes, capacity, delay and power.
pub spec fn describe(lines: [Statement], network: Network) -> Bool {
  has_distinct_names(network)
    and has_roads_of(lines, network)
    and has_closures_of(lines, network)
    and has_bans_of(lines, network)
    and has_through_bans_of(lines, network)
    and has_junctions_of(lines, network)
}

// No route uses a road that a line closed, unless a later line opened it.
pub proof fn closures_are_obeyed(lines: [Statement], network: Network, at: Size, link: LinkId) {
  require describe(lines, network), at < lines.size, network.is_open(link)

  spec way = way_of(network, network.links[link])
  claim if lines[at] is :close(closed) and is_in_stretch(way, closed) {
    any later in lines[at..] { later is :open(opened) and is_in_stretch(way, opened) }
  }
}

// No route takes a turn or a U-turn that a line banned, unless a later line allowed it.
pub proof fn bans_are_obeyed(
  lines: [Statement],
  network: Network,
  at: Size,
  link: LinkId,
  next: LinkId,
) {
  require describe(lines, network), at < lines.size, network.may_turn(link, next)

  spec way = way_of(network, network.links[link])
  spec onto = way_of(network, network.links[next])
  claim if bans_turn(lines[at], way, onto) == true {
    any later in lines[at..] { bans_turn(later, way, onto) == false }
  }
}

// No route passes a place that a line closed to through traffic, unless a later `allow through`
// lifted that.
pub proof fn through_bans_are_obeyed(
  lines: [Statement],
  network: Network,
  at: Size,
  link: LinkId,
  next: LinkId,
) {
  require describe(lines, network), at < lines.size, network.may_turn(link, next)

  spec place = network.name_of(network.links[link].to)
  claim if lines[at] is :through(closed, true) and closed == place {
    any later in lines[at..] { later is :through(opened, false) and opened == place }
  }
}

spec fn has_distinct_names(network: Network) -> Bool {
  every id, place in network.places {
    every other in 0..id { not network.is_named(other, place.name) }
  }
}

pub spec fn has_roads_of(lines: [Statement], network: Network) -> Bool {
  every way: Way {
    (any link in network.links { way_of(network, link) == way })
      == any line in lines { builds(line, way) }
  }
}

pub spec fn has_closures_of(lines: [Statement], network: Network) -> Bool {
  every link in network.links { link.is_open == not is_closed(lines, way_of(network, link)) }
}

pub spec fn has_bans_of(lines: [Statement], network: Network) -> Bool {
  every link in network.links {
    every id, next in network.links {
      link.banned_next.has(id) == is_banned(lines, way_of(network, link), way_of(network, next))
    }
  }
}

pub spec fn has_through_bans_of(lines: [Statement], network: Network) -> Bool {
  every id, place in network.places {
    ban = network.through_bans.get(id)
    if is_through_banned(lines, place.name) { ban is some(:every_turn) } else { ban is none }
  }
}

pub spec fn has_junctions_of(lines: [Statement], network: Network) -> Bool {
  every id, place in network.places {
    has_settings(network.junctions.get(id), junction_settings(lines, place.name))
  }
}

pub spec fn has_settings(junction: Curve?, given: Settings?) -> Bool {
  (some(curve), some(settings)) = (junction, given) else return junction is none and given is none
  settings.minutes == curve.minutes
    and settings.capacity == curve.capacity
    and settings.delay == curve.delay
    and (settings.power else 4) == curve.power
}

pub spec fn trips_between(lines: [Statement], from: Text, to: Text) -> Int {
  lines.sum(line => if line is :trips(start, end, count) and start == from and end == to {
    count
  } else {
    0
  })
}

// One direction of a road.
pub data Way { road: Text, from: Text, to: Text }

pub spec fn way_of(network: Network, link: Link) -> Way {
  Way { road: link.road, from: network.name_of(link.from), to: network.name_of(link.to) }
}

pub spec fn builds(line: Statement, way: Way) -> Bool {
  line is :road(road)
    and road.name == way.road
    and ((road.from, road.to) == (way.from, way.to)
      or (road.is_two_way and (road.to, road.from) == (way.from, way.to)))
}

// The last line that closes or opens it decides.
pub spec fn is_closed(lines: [Statement], way: Way) -> Bool {
  last = lines.last() else return false
  match last {
    :close(stretch) if is_in_stretch(way, stretch) => true
    :open(stretch) if is_in_stretch(way, stretch) => false
    else => is_closed(lines[..lines.size - 1], way)
  }
}

// The last line that bans or allows it decides.
pub spec fn is_banned(lines: [Statement], way: Way, next: Way) -> Bool {
  last = lines.last() else return false
  bans_turn(last, way, next) else is_banned(lines[..lines.size - 1], way, next)
}

// Returns false if the line allows the turn, and none if it isn't about it.
spec fn bans_turn(line: Statement, way: Way, next: Way) -> Bool? {
  match line {
    :ban(turn) if is_turn(way, next, turn) => true
    :allow(turn) if is_turn(way, next, turn) => false
    :u_turns(at, bans) if is_u_turn(way, next) and (at is none or at == way.to) => bans
    else => none
  }
}

// What the last `u-turns` line that covers the place says.
pub spec fn are_u_turns_banned(lines: [Statement], place: Text) -> Bool {
  last = lines.last() else return false
  match last {
    :u_turns(at, bans) if at is none or at == place => bans
    else => are_u_turns_banned(lines[..lines.size - 1], place)
  }
}

// Only a `through` line has any say in this.
pub spec fn is_through_banned(lines: [Statement], place: Text) -> Bool {
  last = lines.last() else return false
  match last {
    :through(at, bans) if at == place => bans
    else => is_through_banned(lines[..lines.size - 1], place)
  }
}

// The last line for a place gives all of its settings.
pub spec fn junction_settings(lines: [Statement], place: Text) -> Settings? {
  last = try lines.last()
  match last {
    :junction(at, settings) if at == place => settings
    else => junction_settings(lines[..lines.size - 1], place)
  }
}

pub spec fn is_in_stretch(way: Way, stretch: Stretch) -> Bool {
  stretch.road == way.road and (stretch.from is none or stretch.from == way.from)
}

pub spec fn is_turn(way: Way, next: Way, turn: Turn) -> Bool {
  turn.road == way.road and turn.onto == next.road and turn.at == way.to and turn.at == next.from
}

pub spec fn is_u_turn(way: Way, next: Way) -> Bool { way.road == next.road and way.to == next.from }
