import random
import ./samples { braess, shortcut }
import ./town
import ./curve { Curve }

fn solved(text: Str, routing: Routing, limits: Limits = Limits {}) -> Solution {
  described = town.parse(text)
  solve(described.network, described.demands(), routing, limits)
}

fn has_flows(solution: Solution, expected: [F64]) -> Bool {
  solution.is_settled
    and solution.flows.size == expected.size
    and (every link, flow in solution.flows { flow.is_near(expected[link], 0.001) })
}

test "Braess's network has the flows that the textbooks give" {
  expect has_flows(solved(braess, :selfish), [2000, 2000, 2000, 2000])
  expect has_flows(solved(braess + shortcut, :selfish), [4000, 0, 0, 4000, 4000])
  expect has_flows(solved(braess + shortcut, :coordinated), [2250, 1750, 1750, 2250, 500])
}

test "a closed road or a banned turn keeps everyone off the shortcut" {
  rule = each("close Shortcut", "ban Shortcut onto SouthBridge at South")
  expect has_flows(solved(braess + shortcut + rule, each(Routing.all)), [2000, 2000, 2000, 2000, 0])
}

test "traffic that hasn't settled when the rounds run out says so" {
  solution = solved(braess, :selfish, Limits { max_rounds: 0 })
  expect not solution.is_settled and solution.rounds == 0
  expect solution.gap == Gap { total: 4000 * 40, worst_share: 40.0 / 85.0 }
}

test "a small journey settles too, beside one that's a trillion times its size" {
  others = "road Far X -> Y minutes 9 capacity 1000000000\ntrips X -> Y 4000000000000000"
  expect has_flows(solved(braess + others, :selfish), [2000, 2000, 2000, 2000, 4e15])
}

test "one busy journey across a grid of streets settles" {
  expect solved(samples.grid(10, 10) + "trips J0_0 -> J9_9 2000", each(Routing.all)).is_settled
}

// This is worked out from the formula, and not by the program's own functions.
fn plain_costs(network: Network, flows: [F64], routing: Routing) -> List<F64> {
  curves = samples.curves(network)
  List.filled_by(flows.size, site => {
    curve = curves[site]
    power = F64(curve.power)
    delay = (curve.delay else (0.15 * curve.minutes)) * (flows[site] / curve.capacity).pow(power)
    curve.minutes + delay + if routing == :coordinated { power * delay } else { 0 }
  })
}

test "every trip is on a legal route that's as cheap as any, or has none" (
  seed: u32,
  routing: Routing,
) {
  expect_random_trips_settle(samples.random_network, seed, :small, routing)
}

test "trips in a larger network settle on the cheapest legal routes" (seed: u32, routing: Routing) {
  expect_random_trips_settle(samples.random_network, seed, :large, routing)
}

test "trips into or out of a center settle on the cheapest legal routes" (
  seed: u32,
  scale: samples.Scale,
  routing: Routing,
) {
  var rng = random.new(seed)
  network = samples.random_network(edit rng, scale)
  expect_settled(network, samples.central_demands(edit rng, network), routing)
}

test "trips across a grid, where many routes are equally quick, settle on the cheapest" (
  seed: u32,
  routing: Routing,
) {
  set_time_limit(120s)
  var rng = random.new(seed)
  (width, height) = (5 + rng.below(5), 5 + rng.below(5))
  across = "trips J0_0 -> J{width - 1}_{height - 1} {1 + rng.below(4000)}"
  grid = town.parse(samples.grid(width, height) + across)
  expect_settled(grid.network, grid.demands(), routing)
}

test "trips on nearly empty roads that take next to no time settle on the cheapest routes" (
  seed: u32,
  scale: samples.Scale,
  routing: Routing,
) {
  expect_nearly_empty_roads_settle(seed, scale, routing)
}

test "a nearly empty network that needs more than the default rounds does settle" {
  expect_nearly_empty_roads_settle(2761252946, :large, :coordinated)
}

test "a nearly empty pair of roads settles at once, so it can't hold up a town" {
  text = """
    road Gate A -> B minutes 0 capacity 100 delay 10 power {each(1, 2, 4)}
    road Ramp A -> B minutes 0 capacity 1000 delay 1 power {each(1..=10)}
    trips A -> B {each(1..=5)}
    """
  expect solved(text, each(Routing.all), Limits { max_rounds: 1 }).is_settled
}

fn expect_nearly_empty_roads_settle(seed: Int, scale: samples.Scale, routing: Routing) {
  var rng = random.new(seed)
  var network = samples.random_network(edit rng, scale)
  for id, link in copy network.links {
    network.set_curve(id, Curve { ..link.curve, minutes: 0, delay: F64(rng.below(11)) })
  }

  for _, edit curve in network.junctions { curve.minutes = 0 }
  demands = samples.random_demands(edit rng, network, scale)
  few = demands.map(demand => Demand { ..demand, trips: 1 + rng.below(5) })
  expect_settled(network, few, routing, Limits { max_rounds: 50_000 })
}

test "a lone route settles exactly, though its cost rounds differently from each end" {
  text = """
    road One A -> B minutes 0.1 capacity 1 delay 0
    road Two B -> C minutes 0.2 capacity 1 delay 0
    road Three C -> D minutes 0.3 capacity 1 delay 0
    trips A -> D 1

    """

  // With more trips to D in a larger town, the search starts from D.
  others = each("", "{samples.grid(17, 17)}trips B -> D 1\ntrips C -> D 1")
  expect solved(text + others, :selfish, Limits { tolerance: 0 }).gap == Gap {}
}

test "a journey with a dozen or two routes settles among others" {
  expect_random_trips_settle(samples.random_roads, 1410599, :large, :selfish)
}

// These networks didn't settle in 500 rounds without `follow_trend`, or with fewer sweeps before
// it.
test "journeys that undo each other's shifts still settle" {
  seed = each(1468, 3480, 6638, 7745, 8212, 56307, 57829, 135275)
  expect_random_trips_settle(samples.random_roads, seed, :small, each(Routing.all))
}

fn expect_random_trips_settle(
  draw_network: fn(edit random.Rng, samples.Scale) -> Network,
  seed: Int,
  scale: samples.Scale,
  routing: Routing,
) {
  var rng = random.new(seed)
  network = draw_network(edit rng, scale)
  expect_settled(network, samples.random_demands(edit rng, network, scale), routing)
}

fn expect_settled(
  network: Network,
  demands: [Demand],
  routing: Routing,
  limits: Limits = Limits {},
) {
  solution = solve(network, demands, routing, limits)
  expect solution.is_settled and solution.journeys.map(journey => journey.demand) == demands

  costs = plain_costs(network, solution.flows, routing)
  var flows = List.filled(network.links.size + network.junctions.size, 0.0)
  for journey in solution.journeys {
    Demand { from, to, trips } = journey.demand
    least = samples.least_cost(network, costs, from, to)
    expect journey.is_stranded() == (least == F64.infinity())
    if journey.is_stranded() { continue }
    expect journey.routes.sum(route => journey.trips_on(route)).is_near(F64(trips), 1e-9)
    for route in journey.routes {
      expect samples.is_legal(network, from, to, route.links)
      sites = samples.sites(network, route.links)
      expect sites.sum(site => costs[site]) <= least + 1.001e-9 * max(least, 1)
      for site in sites { flows[site] += journey.trips_on(route) }
    }
  }

  expect has_flows(solution, flows)
}
