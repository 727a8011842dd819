import random
import ./planted
import ./samples { braess, shortcut }
import ./town

fn total_of(text: Str, routing: Routing, limits: Limits = Limits {}) -> Estimate {
  described = town.parse(text)
  of(described.network, described.demands(), routing, limits).total
}

test "the textbook's totals are within the error, however early the solver stops" {
  (text, routing, exact) = each(
    (braess, Routing.selfish, 260_000.0),
    (braess, Routing.coordinated, 260_000.0),
    (braess + shortcut, Routing.selfish, 320_000.0),
    (braess + shortcut, Routing.coordinated, 258_750.0),
  )
  early = total_of(text, routing, Limits { max_rounds: each(0..3) })
  expect early.value.is_near(exact, early.error)

  settled = total_of(text, routing)
  expect settled.value.is_near(exact, settled.error) and settled.error < 0.5
}

test "the error covers a total that's much further off than the gap" {
  // One driver in 1,001 would switch, saving almost nothing, and that speeds up a million others.
  described = town.parse("""
    road Shared A -> B minutes 1 capacity 1000 delay 1 power 1
    road Bypass A -> C minutes 1002.999 capacity 1 delay 0
    road Last B -> C minutes 1 capacity 1 delay 0
    trips A -> B 1000000
    trips A -> C 1000
    """)
  early = of(described.network, described.demands(), :selfish, Limits { max_rounds: 0 })
  exact = 1_000_000 * 1001.999 + 1000 * 1002.999
  expect (early.total.value - exact).abs() > 100 * early.solution.gap.total
  expect early.total.value.is_near(exact, early.total.error)
}

test "the error covers savings that are too small to keep the traffic from settling" {
  // Everyone starts on One, though nearly all would save 8e-10 minutes on Two.
  text = """
    road One A -> B minutes 0 capacity 1000000000 delay 9e-13 power 1
    road Two A -> B minutes 1e-10 capacity 1 delay 0
    trips A -> B 1000000000000
    """
  total = total_of(text, :selfish)
  expect total.value.is_near(900, 1e-6) and total.value.is_near(100, total.error)
}

test "a journey of few trips has a small part of the error, and none has more than all of it" {
  described = town.parse(braess + "trips Home -> North 2")
  found = of(described.network, described.demands(), :selfish, Limits {})
  expect found.journey_total(0).error == found.total.error
  expect found.journey_total(1).error < found.total.error / 500
}

test "the error covers the worst case, in which those who switch only slow the others down" {
  // 1,000 trips have to take a road, and the rest are on a bypass that's as slow as the road will
  // be once they've all left the bypass for it.
  (power, switching) = (each(1..=10), each(1.0, 200.0, 5000.0))
  settled_time = (1 + switching / 1000).powi(power) / 1000
  network = town.parse("""
    road Steep A -> B minutes 0 capacity 1000 delay 0.001 power {power}
    road Bypass C -> B minutes {settled_time} capacity 1 delay 0
    road Ramp C -> A minutes 0 capacity 1
    """).network
  total = 1000 * 0.001 + switching * settled_time
  gap = switching * (settled_time - 0.001)
  (error, trip_error) = selfish_errors(network, [1000, switching, 0], gap, 1000 + switching)
  expect total.is_near((1000 + switching) * settled_time, error)
  expect settled_time.is_near(0.001, trip_error)
}

// The only way from A to B passes X this many times. The roads take no time.
fn repeated_passes(passes: Int) -> Text {
  var text = "road R0 A -> X minutes 0 capacity 1\n"
  for road in 1..=passes {
    ends = if road == passes { "X -> B" } else { "X <-> End{road}" }
    text.add("road R{road} {ends} minutes 0 capacity 1\n")
    for earlier in 0..road - 1 { text.add("ban R{earlier} onto R{road} at X\n") }
  }

  text
}

test "the error covers the worst case at a junction that has more passes than the town has trips" {
  (power, switching) = (each(1..=10), each(1.0, 200.0, 5000.0))
  settled_time = 3 * (1 + switching / 1000).powi(power) / 1000
  var network = copy town.parse(
    repeated_passes(3) + """
      road Bypass C -> B minutes {settled_time} capacity 1 delay 0
      road Ramp C -> A minutes 0 capacity 1
      """
  ).network
  network.junctions[1] = Curve { minutes: 0, capacity: 3000, delay: 0.001, power }
  total = 1000 * 0.003 + switching * settled_time
  gap = switching * (settled_time - 0.003)
  flows = List.filled(6, 1000.0) + [switching, 0, 3000]
  (error, trip_error) = selfish_errors(network, flows, gap, 1000 + switching)
  expect total.is_near((1000 + switching) * settled_time, error)
  expect settled_time.is_near(0.003, trip_error)
}

test "an early answer agrees with the settled one, to within their errors" (
  seed: u32,
  routing: Routing,
) {
  var rng = random.new(seed)
  network = samples.random_network(edit rng)
  expect_early_answers_agree(network, samples.random_demands(edit rng, network), routing)
}

test "an early answer for trips into or out of a center agrees with the settled one" (
  seed: u32,
  routing: Routing,
) {
  var rng = random.new(seed)
  network = samples.random_network(edit rng, :large)
  expect_early_answers_agree(network, samples.central_demands(edit rng, network), routing)
}

fn expect_early_answers_agree(network: Network, demands: [Demand], routing: Routing) {
  settled = of(network, demands, routing, Limits {})
  expect settled.total.error <= 0.001 * settled.total.value + 1e-6

  for max_rounds in 0..3 {
    early = of(network, demands, routing, Limits { max_rounds })
    error = early.total.error + settled.total.error
    expect early.total.value.is_near(settled.total.value, error)
    if routing == :coordinated { continue }
    for at, minutes in early.journey_minutes {
      expect minutes.is_near(settled.journey_minutes[at], error)
      expect early.journey_total(at).minus(settled.journey_total(at)).sign() == :inconclusive
    }
  }
}

test "a planted answer is within the error, wherever the solver stops" (
  seed: u32,
  scale: samples.Scale,
  routing: Routing,
) {
  expect_planted_answer(seed, scale, routing)
}

fn expect_planted_answer(seed: Int, scale: samples.Scale, routing: Routing) {
  var rng = random.new(seed)
  exact = planted.new(edit rng, scale, routing)
  for limits in [
    Limits { max_rounds: 0 },
    Limits { max_rounds: 1 },
    Limits { max_rounds: 3 },
    Limits { tolerance: 0.001 },
    Limits {},
    Limits { tolerance: 0, max_rounds: 20 },  // Often only rounding is left.
  ] {
    found = of(exact.network, exact.demands, routing, limits)
    expect found.total.value.is_near(exact.journey_minutes.sum(), found.total.error)
    if limits == Limits {} {
      expect found.solution.is_settled and found.total.error <= 0.001 * found.total.value + 1e-6
    }

    if routing == :coordinated { continue }
    for at, minutes in found.journey_minutes {
      expect minutes.is_near(exact.journey_minutes[at], found.total.error)
      expect minutes.is_near(exact.journey_minutes[at], found.journey_total(at).error)
    }
  }
}

test "coordinated routing is never worse than selfish" (seed: u32) {
  var rng = random.new(seed)
  network = samples.random_network(edit rng)
  demands = samples.random_demands(edit rng, network)
  selfish = of(network, demands, :selfish, Limits {}).total
  expect of(network, demands, :coordinated, Limits {}).total.minus(selfish).sign() != :positive
}

test "the error is finite for the most extreme roads" (
  first: Curve,
  second: Curve,
  routing: Routing,
) {
  var network = Network.new()
  (from, to) = (network.add_place("A"), network.add_place("B"))
  for curve in [first, second] { _ = network.add_link("R", from, to, curve) }
  for trips in [1, Int.max_value()] {
    total = of(network, [Demand { from, to, trips }], routing, Limits { max_rounds: 5 }).total
    expect total.value.is_finite() and total.error.is_finite() and total.error >= 0
  }
}

test "the error covers a delay that's too small for a float to hold" {
  // 15% of the least float rounds to nothing, though at this load it's nearly all of the time.
  total = total_of(
    "road R A -> B minutes 5e-324 capacity 1 power 10\ntrips A -> B 1000000000000000000",
    each(Routing.all),
  )
  expect total.value.is_near(0.15 * 1e198 * 5e-324, total.error)
}

test "the error covers a delay too small for a float, at a junction that's passed 200 times" {
  described = town.parse(repeated_passes(200) + "trips A -> B 9000000000000000000")
  var network = copy described.network
  network.junctions[1] = Curve { minutes: 1.5e-323, capacity: 1, power: 10 }
  total = of(network, described.demands(), each(Routing.all), Limits {}).total
  expect total.value.is_near(0.15 * 1.8e21.powi(11) * 1.5e-323, total.error)
}
