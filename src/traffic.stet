// The flow on each link and what it costs to use, and how much to move from one route to another.
import ./curve { Curve }
import ./network { LinkId, Network, route_cost }

// What a driver counts as the cost of a road.
pub type Routing =
  | selfish      // their own time
  | coordinated  // that, and the delay that they cause everyone else, which minimizes the total

pub type Traffic {
  routing: Routing,
  curves: List<Curve>,
  pub readonly flows: List<F64>,
  pub readonly costs: List<F64>,
}

pub fn Traffic.new(network: Network, routing: Routing, take flows: List<F64>) -> Traffic {
  require flows.size == network.links.size
  claim identical(result.flows, flows)
  claim identical(result.costs, costs_at(network, routing, flows))

  curves = network.links.map(link => link.curve)
  costs = List.filled_by(flows.size, link => routing.cost(curves[link], flows[link]))
  Traffic { routing, curves, flows, costs }
}

pub spec fn costs_at(network: Network, routing: Routing, flows: [F64]) -> [F64] {
  range_list(0, network.links.size).map(link => {
    cost_at(network.links[link].curve, routing, flows.get(link) else 0)
  })
}

// The formula in `delay_at` is only tested.
spec fn cost_at(curve: Curve, routing: Routing, flow: F64) -> F64 {
  weight = if routing == :selfish { 1.0 } else { F64(curve.power + 1) }
  curve.minutes + weight * curve.delay_at(flow)
}

fn Routing.delay_weight(self, curve: Curve) -> F64 {
  match self {
    :selfish => 1
    :coordinated => F64(curve.power + 1)
  }
}

fn Routing.cost(self, curve: Curve, flow: F64) -> F64 {
  claim identical(result, cost_at(curve, self, flow))

  curve.minutes + @delay_weight(curve) * curve.delay_at(flow)
}

pub fn Traffic.cost_of(self, route: [LinkId]) -> F64 {
  claim identical(result, route_cost(@costs, route))

  route.sum(link => @costs[link])
}

// The links that lose and gain traffic when drivers switch routes. Those on both are left out.
pub type Switch {
  leaving: List<LinkId> = [],
  joining: List<LinkId> = [],
  is_marked: List<Bool>,  // scratch space, all false between calls
}

pub fn Switch.new(link_count: Size) -> Switch {
  Switch { is_marked: List.filled(link_count, false) }
}

// Neither route may use a link twice.
pub fn Switch.set(edit self, from: [LinkId], to: [LinkId]) {
  @leaving.clear()
  @joining.clear()
  for link in from { @is_marked[link] = true }
  for link in to {
    if not replace(edit @is_marked[link], false) { @joining.push(link) }
  }

  for link in from {
    if replace(edit @is_marked[link], false) { @leaving.push(link) }
  }
}

// Returns how many of the available trips should switch for the routes to cost about the same.
pub fn Traffic.trips_to_switch(self, switch: Switch, available: F64) -> F64 {
  saving = @cost_of(switch.leaving) - @cost_of(switch.joining)
  if saving <= 0 { return 0 }

  // This is Newton's step. An empty road looks as if it would never slow down, so the step can go
  // much too far. Halving it until it overshoots by little makes sure that every step is progress.
  slope = @slope_of(switch.leaving) + @slope_of(switch.joining)
  var trips = if saving < slope * available { saving / slope } else { available }
  while @saving_after(switch, trips) < -saving / 2 { trips /= 2 }

  trips
}

pub fn Traffic.apply(edit self, switch: Switch, trips: F64) {
  for link in switch.leaving { @add(link, -trips) }
  for link in switch.joining { @add(link, trips) }
}

// Returns how much closer to settled the traffic would be if each link's flow changed this much.
// That's the fall in the area under all the links' cost curves, which is least when it has settled.
pub fn Traffic.progress_from(self, changes: [F64]) -> F64 {
  var progress = 0.0
  for link, trips in changes {
    if trips == 0 { continue }
    curve = @curves[link]
    delay = curve.mean_delay(@flows[link], @flow_with(link, trips))
    progress -= trips * (curve.minutes + @routing.delay_weight(curve) * delay)
  }

  progress
}

pub fn Traffic.add(edit self, link: LinkId, trips: F64) {
  @flows[link] = @flow_with(link, trips)
  @costs[link] = @routing.cost(@curves[link], @flows[link])
}

// Rounding can leave a link a hair below zero when its last trips leave.
fn Traffic.flow_with(self, link: LinkId, trips: F64) -> F64 { max(@flows[link] + trips, 0) }

fn Traffic.saving_after(self, switch: Switch, trips: F64) -> F64 {
  @cost_with(switch.leaving, -trips) - @cost_with(switch.joining, trips)
}

fn Traffic.cost_with(self, links: [LinkId], trips: F64) -> F64 {
  links.sum(link => @routing.cost(@curves[link], @flow_with(link, trips)))
}

fn Traffic.slope_of(self, links: [LinkId]) -> F64 {
  links.sum(link => @routing.delay_weight(@curves[link]) * @curves[link].slope_at(@flows[link]))
}
