// Networks whose exact answer is known without the solver, because the answer is chosen first.
//
// Each site is given a cost, and the trips are put on routes that are cheapest at those costs. Each
// site then gets a curve that has just that cost at its flow, so nobody can gain by switching. All
// the numbers are small multiples of powers of two, so nothing is rounded.
import random
import ./curve { Curve }
import ./network { Network }
import ./samples { Scale }
import ./search
import ./town { Demand }
import ./traffic { Routing }

pub data Planted {
  network: Network,
  demands: List<Demand>,
  journey_minutes: List<F64>,  // With coordinated routing, another answer may only share their sum.
}

data Group { journey: Size, trips: Int, sites: List<Int> }

pub fn new(edit rng: random.Rng, scale: Scale, routing: Routing) -> Planted {
  var network = samples.random_network(edit rng, scale)
  demands = samples.random_demands(edit rng, network, scale)

  // With so few different costs, many routes tie.
  costs = samples.curves(network).map(_ => F64(rng.below(4)))
  groups = cheapest_groups(edit rng, network, demands, costs)
  var times = List<F64>()
  for site, cost in costs {
    flow = groups.sum(group => group.trips * group.sites.count(used => used == site))
    (curve, time) = curve_through(edit rng, flow, cost, routing)
    if site < network.links.size {
      network.set_curve(site, curve)
    } else {
      network.junctions.value_at(site - network.links.size) = curve
    }

    times.push(time)
  }

  var journey_minutes = List.filled(demands.size, 0.0)
  for group in groups {
    journey_minutes[group.journey] += F64(group.trips) * group.sites.sum(site => times[site])
  }

  Planted { network, demands, journey_minutes }
}

// Divides each journey's trips among its cheapest routes. The program's search only suggests those.
fn cheapest_groups(
  edit rng: random.Rng,
  network: Network,
  demands: [Demand],
  costs: [F64],
) -> List<Group> {
  var groups = List<Group>()
  for journey, demand in demands {
    least = samples.least_cost(network, costs, demand.from, demand.to)
    if least == F64.infinity() { continue }
    var left = demand.trips
    while left > 0 {
      nudged = costs.map(cost => cost + rng.float() / 1000)
      route =
        search.from(network, nudged, demand.from).route_to(demand.to) else panic("there's a route")
      expect samples.is_legal(network, demand.from, demand.to, route)
      sites = samples.sites(network, route)
      expect sites.sum(site => costs[site]) == least

      trips = 1 + rng.below(left)
      groups.push(Group { journey, trips, sites })
      left -= trips
    }
  }

  groups
}

// Returns a curve that has this cost at this flow, and its travel time there. It may have any
// power, and a load from half its capacity to 64 times that.
fn curve_through(edit rng: random.Rng, flow: Int, cost: F64, routing: Routing) -> (Curve, F64) {
  power = 1 + rng.below(10)
  if flow == 0 {
    return (
      Curve { minutes: cost, capacity: F64(1 << rng.below(10)), delay: F64(rng.below(50)), power },
      cost,
    )
  }

  weight = if routing == :selfish { 1.0 } else { F64(power + 1) }
  delay = (cost / weight * F64(16 * rng.below(5))).floor() / 64
  doublings = rng.below(8) - 1
  load = if F64(flow) >= 1.0.ldexp(doublings) { 1.0.ldexp(doublings) } else { 1 }
  curve = Curve {
    minutes: cost - weight * delay,
    capacity: F64(flow) / load,
    delay: delay / load.powi(power),
    power,
  }

  (curve, curve.minutes + delay)
}
