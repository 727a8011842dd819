import random
import ./curve { Curve }
import ./samples

// Each link takes a minute.
fn network_of(place_count: Int, links: [(PlaceId, PlaceId)]) -> Network {
  var network = Network.new()
  for place in 0..place_count { _ = network.add_place("P{place}") }
  for (start, end) in links {
    _ = network.add_link("R", start, end, Curve { minutes: 1, capacity: 1 })
  }

  network
}

test "a banned turn is avoided by going around the block, unless that's closed" {
  var network = network_of(5, [(0, 1), (1, 2), (1, 3), (3, 4), (4, 1)])
  costs = List.filled(5, 1.0)
  expect from(network, costs, 0).route_to(2) == [0, 1]

  network.ban_turn(0, 1)
  expect from(network, costs, 0).route_to(2) == [0, 2, 3, 4, 1]
  expect from(network, costs, 0).cost_to(2) == 5

  network.set_open(3, false)
  expect from(network, costs, 0).route_to(2) is none
  expect from(network, costs, 0).cost_to(2) is none
}

test "staying in one place needs no road" {
  tree = from(network_of(1, []), [], 0)
  expect tree.route_to(0) == [] and tree.cost_to(0) == 0
}

test "routes are legal, and as fast as a plain search's" (seed: u32, scale: samples.Scale) {
  var rng = random.new(seed)
  network = samples.random_network(edit rng, scale)
  costs = samples.curves(network).map(curve => F64(curve.minutes))
  tree = from(network, costs, 0)
  for place in 0..network.places.size {
    samples.expect_fastest(network, costs, 0, place, tree.cost_to(place), tree.route_to(place))
  }
}
