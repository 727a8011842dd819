import ./town

// Two parallel roads, with 1,000 trips on the first, and the switch from that to the second.
fn two_roads(first: Str, second: Str, routing: Routing) -> (Traffic, Switch) {
  network = town.parse("road One A -> B {first}\nroad Two A -> B {second}").network
  traffic = Traffic.new(network, routing, [1000, 0])
  var switch = Switch.new(2)
  switch.set(traffic, [0], [1])
  (traffic, switch)
}

const narrow = "minutes 0 capacity 100 delay 1 power 1"

fn travel_time(curve: Curve, flow: F64) -> F64 { Routing.selfish.cost(curve, flow) }

test "a road is 15% slower at capacity, and much slower beyond it" {
  curve = Curve { minutes: 10, capacity: 1000 }
  expect travel_time(curve, 0) == 10
    and travel_time(curve, 1000) == 11.5
    and travel_time(curve, 2000) == 34
}

test "a road can have its own delay and power" {
  curve = Curve { minutes: 0, capacity: 4000, delay: 40, power: 1 }
  expect travel_time(curve, 2000) == 20 and curve.slope_at(0) == 0.01
}

test "the largest flow has a finite total time on any road" (curve: Curve) {
  flow = F64(Int.max_value())
  expect (flow * flow * travel_time(curve, flow)).is_finite()
}

test "a switch leaves out the links that both routes use" {
  network = network_of(["A -> B", "B -> C", "C -> D", "D -> E", "B -> C", "D -> E"])
  traffic = Traffic.new(network, :selfish, List.filled(6, 0.0))
  var switch = Switch.new(6)
  switch.set(traffic, [0, 1, 2, 3], [0, 4, 2, 5])
  expect switch.leaving == once([1, 3]) and switch.joining == once([4, 5])

  switch.set(traffic, [5], [1])
  expect switch.leaving == once([5]) and switch.joining == once([1])
}

test "a switch counts how many more times one route passes a junction" {
  var network = network_of(["A -> X", "X -> B", "X <-> P", "X <-> Q"])
  network.junctions[1] = Curve { minutes: 0, capacity: 1, delay: 1, power: 1 }
  var traffic = Traffic.new(network, :selfish, [10, 10, 10, 10, 10, 10, 30]), switch = Switch.new(7)
  switch.set(traffic, [0, 1], [0, 2, 3, 4, 5, 1])
  expect switch.leaving == [] and switch.joining == once([2, 3, 4, 5]) + [Use { site: 6, times: 2 }]

  switch.set(traffic, [0, 2, 3, 4, 5, 1], [0, 1])
  traffic.apply(switch, 4)
  expect traffic.flows == [10, 10, 6, 6, 6, 6, 22]
  expect traffic.cost_of([0, 1]) == 22 and traffic.cost_of([0, 2, 3, 4, 5, 1]) == 66
}

// The roads take no time.
fn network_of(roads: [Text]) -> Network {
  var text = ""
  for number, ends in roads { text.add("road R{number} {ends} minutes 0 capacity 1\n") }
  town.parse(text).network
}

fn once(sites: [SiteId]) -> List<Use> { sites.map(site => Use { site }) }

test "drivers switch until two roads cost the same" {
  (routing, staying) = each((Routing.selfish, 600.0), (Routing.coordinated, 300.0))
  (start, switch) = two_roads(narrow, "minutes 6 capacity 1 delay 0", routing)
  var traffic = copy start
  traffic.apply(switch, traffic.trips_to_switch(switch, 1000))
  expect traffic.flows == [staying, 1000 - staying] and traffic.costs == [6, 6]
}

test "nobody switches to a slower road, and no more switch than are there" {
  (slower, switch) = two_roads(narrow, "minutes 11 capacity 100", :selfish)
  expect slower.trips_to_switch(switch, 1000) == 0

  (fixed, _) = two_roads("minutes 5 capacity 1 delay 0", "minutes 4 capacity 1 delay 0", :selfish)
  expect fixed.trips_to_switch(switch, 70) == 70
}

test "an empty road with little capacity isn't swamped" {
  (traffic, switch) = two_roads(narrow, "minutes 1 capacity 1 power 10", :selfish)
  expect 0.7 < traffic.trips_to_switch(switch, 1000) < 1.6
}
