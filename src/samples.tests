// What the other modules' tests share: sample and random towns, and slow, plain answers about them.
import random
import ./curve { Curve }
import ./network { LinkId, Network, PlaceId }
import ./solver { Limits }
import ./study { Study }
import ./town { Demand }

pub table Scale | most_places: Int | most_links: Int | most_demands: Int {
  small         | 6                | 19              | 7
  large         | 40               | 160             | 25
}

// Half of them have junctions that take time, and some have places closed to through traffic.
pub fn random_network(edit rng: random.Rng, scale: Scale = :small) -> Network {
  var network = random_roads(edit rng, scale)
  place_count = network.places.size
  if rng.chance(0.3) {
    for _ in 0..=place_count / 10 { network.through_bans[rng.below(place_count)] = :every_turn }
  }

  if rng.chance(0.5) {
    for _ in 0..place_count {
      network.junctions[rng.below(place_count)] = random_curve(edit rng)
    }
  }

  network
}

// It has parallel roads, closed roads, banned turns and roads that never slow down.
pub fn random_roads(edit rng: random.Rng, scale: Scale = :small) -> Network {
  var network = Network.new()
  place_count = 2 + rng.below(scale.most_places - 1)
  for place in 0..place_count { _ = network.add_place("P{place}") }
  for road in 0..rng.below(scale.most_links + 1) {
    from = rng.below(place_count)
    to = (from + 1 + rng.below(place_count - 1)) % place_count
    link = network.add_link("R{road}", from, to, random_curve(edit rng))
    network.set_open(link, rng.chance(0.9))
  }

  for id, link in copy network.links {
    for next in copy network.places[link.to].exits {
      if rng.chance(0.25) { network.ban_turn(id, next) }
    }
  }

  network
}

fn random_curve(edit rng: random.Rng) -> Curve {
  Curve {
    minutes: F64(rng.below(10)),
    capacity: F64(100 * (1 + rng.below(10))),
    delay: if rng.chance(0.5) { none } else { F64(rng.below(6)) },
    power: 1 + rng.below(5),
  }
}

pub fn random_demands(
  edit rng: random.Rng,
  network: Network,
  scale: Scale = :small,
) -> List<Demand> {
  List.filled_by(rng.below(scale.most_demands + 1), _ => Demand {
    from: rng.below(network.places.size),
    to: rng.below(network.places.size),
    trips: 1 + rng.below(1500),
  })
}

// Trips from most places into a center or two, and sometimes out of one.
pub fn central_demands(edit rng: random.Rng, network: Network) -> List<Demand> {
  var demands = List<Demand>()
  for number in 0..=rng.below(3) {
    center = rng.below(network.places.size)
    for place in 0..network.places.size {
      (from, to) = if number == 1 { (center, place) } else { (place, center) }
      if rng.chance(0.8) { demands.push(Demand { from, to, trips: 1 + rng.below(300) }) }
    }
  }

  rng.shuffle(edit demands)
  demands
}

// Streets between junctions J0_0, J0_1 and so on. All the blocks are alike, so many routes tie.
pub fn grid(width: Int, height: Int) -> Text {
  var text = ""
  for x in 0..width {
    for y in 0..height {
      for (to_x, to_y) in [(x + 1, y), (x, y + 1)] {
        if to_x == width or to_y == height { continue }
        (from, to) = ("J{x}_{y}", "J{to_x}_{to_y}")
        text.add("road {from}-{to} {from} <-> {to} minutes 1 capacity 600\n")
      }
    }
  }

  text
}

// Braess's network, without the shortcut from North to South that makes everyone slower.
pub const braess = """
  road NorthBridge Home -> North minutes 0 capacity 4000 delay 40 power 1
  road NorthRing North -> Work minutes 45 capacity 4000 delay 0
  road SouthRing Home -> South minutes 45 capacity 4000 delay 0
  road SouthBridge South -> Work minutes 0 capacity 4000 delay 40 power 1
  trips Home -> Work 4000

  """

// The same town with its trips and capacities scaled alike, so that each trip takes just as long.
pub fn braess_with(trips: Int) -> Text { braess.replace("4000", "{trips}") }

pub const shortcut = "road Shortcut North -> South minutes 0 capacity 4000\n"

// Reads the text of a town and of a proposal, and studies them as the command does.
pub fn study_of(text: Str, proposal: Str, limits: Limits = Limits {}) -> Study {
  today = town.parse(text)
  study.run(today.network, today.network_with(proposal), today.demands(), limits)
}

// Checks the cost and the route that a search found against the plain search below.
pub fn expect_fastest(
  network: Network,
  costs: [F64],
  from: PlaceId,
  to: PlaceId,
  found_cost: F64?,
  found_route: List<LinkId>?,
) {
  least = least_cost(network, costs, from, to)
  expect (found_cost else F64.infinity()) == least
  if found_route is some(route) {
    expect is_legal(network, from, to, route)
    expect sites(network, route).sum(site => costs[site]) == least
  } else {
    expect least == F64.infinity()
  }
}

pub fn is_legal(network: Network, from: PlaceId, to: PlaceId, route: [LinkId]) -> Bool {
  var place = from
  for step, id in route {
    link = network.links[id]
    if link.from != place or not link.is_open { return false }
    if step > 0 and network.links[route[step - 1]].banned_next.has(id) { return false }
    if step > 0 and network.through_bans.has(place) { return false }
    place = link.to
  }

  place == to
}

// Flows and costs are listed for the links, and then for the junctions.
pub fn curves(network: Network) -> List<Curve> {
  network.links.map(link => link.curve) + network.junctions.map((_, curve) => curve)
}

fn junction_site(network: Network, place: PlaceId) -> Int? {
  network.junctions.position(place).map(position => network.links.size + position)
}

// The route's links, and the junction at the end of each one that it drives on from.
pub fn sites(network: Network, route: [LinkId]) -> List<Int> {
  var used = List<Int>()
  for step, link in route {
    used.push(link)
    if step + 1 < route.size and junction_site(network, network.links[link].to) is some(site) {
      used.push(site)
    }
  }

  used
}

// Tries every turn again until nothing improves. Returns infinity if there's no route.
pub fn least_cost(network: Network, costs: [F64], from: PlaceId, to: PlaceId) -> F64 {
  if from == to { return 0 }
  var best = List.filled(network.links.size, F64.infinity())
  var earlier = List<F64>()
  while best != earlier {
    earlier = best
    for id, link in network.links {
      if not link.is_open { continue }
      if link.from == from { best[id] = costs[id] }
      if network.through_bans.has(link.from) { continue }
      pass = junction_site(network, link.from).map(site => costs[site]) else 0
      for previous_id, previous in network.links {
        if previous.to == link.from and not previous.banned_next.has(id) {
          best[id] = min(best[id], best[previous_id] + pass + costs[id])
        }
      }
    }
  }

  var least = F64.infinity()
  for id, link in network.links {
    if link.to == to { least = min(least, best[id]) }
  }

  least
}
