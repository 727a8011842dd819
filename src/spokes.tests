import random
import ./samples

test "routes from either end are legal, and as fast as a plain search's" (
  seed: u32,
  scale: samples.Scale,
) {
  var rng = random.new(seed)
  network = samples.random_network(edit rng, scale)
  costs = samples.curves(network).map(curve => F64(curve.minutes))
  for demand in samples.random_demands(edit rng, network, scale) {
    start = Hub.new(demand, if rng.chance(0.5) { :origin } else { :destination })
    plan = Plan { network, hubs: [start], order: [0], mirror: network.mirrored() }
    found = plan.search(0, costs)
    (cost, route) = (found.cost_for(demand), found.route_for(demand))
    samples.expect_fastest(network, costs, demand.from, demand.to, cost, route)
  }
}

// Counts the searches in a town of over 1,000 links. A new one begins wherever the hub changes.
fn searches_for(demands: [Demand]) -> Int {
  network = town.parse(samples.grid(17, 17)).network
  plan = Plan.new(network, demands)
  expect plan.order.sorted() == List.filled_by(demands.size, at => Size(at))
  var hubs = plan.order.map(at => plan.hubs[at])
  hubs.dedup()
  hubs.size
}

test "a round takes at most a search for each origin, or two for each destination" (seed: u32) {
  var rng = random.new(seed)
  (origins, destinations) = (1 << rng.below(8), 1 << rng.below(8))
  demands = List.filled_by(rng.below(500), _ => Demand {
    from: rng.below(origins),
    to: rng.below(destinations),
    trips: 1,
  })

  expect searches_for(demands) <= min(origins, 2 * destinations)
}

test "trips both into a center and out of it take two searches" {
  inward = List.filled_by(50, place => Demand { from: place, to: 7, trips: 1 })
  outward = List.filled_by(50, place => Demand { from: 7, to: place, trips: 1 })
  expect searches_for(inward + outward) == 2
}
