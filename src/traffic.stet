// The flow at each site and what it costs to use, and how much to move from one route to another.
import ./curve { Curve }
import ./network { End, LinkId, Network, SiteId, backward_cost, cost_from, route_cost }

// What a driver counts as the cost of a road or a junction.
pub type Routing =
  | selfish      // their own time
  | coordinated  // that, and the delay that they cause everyone else, which minimizes the total

pub type Traffic {
  pub readonly network: ProofOnly<Network>,
  routing: Routing,
  curves: List<Curve>,
  junctions: List<SiteId?>,  // for each link, the one where it starts
  has_junctions: Bool,  // Looking for them at each step would slow a town that has none by a fifth.
  pub readonly flows: List<F64>,
  pub readonly costs: List<F64>,
}
  claim @junctions == @network.links.map(link => @network.junction_at(link.from))
  claim @has_junctions == not @network.junctions.is_empty()

pub fn Traffic.new(network: Network, routing: Routing, take flows: List<F64>) -> Traffic {
  require flows.size == network.site_count()
  claim identical(result.network, network) and identical(result.flows, flows)
  claim identical(result.costs, costs_at(network, routing, flows))

  curves = network.site_curves()
  junctions = network.links.map(link => network.junction_at(link.from))
  costs = List.filled_by(flows.size, site => routing.cost(curves[site], flows[site]))
  Traffic {
    network: proof_only(network),
    routing,
    curves,
    junctions,
    has_junctions: not network.junctions.is_empty(),
    flows,
    costs,
  }
}

pub spec fn costs_at(network: Network, routing: Routing, flows: [F64]) -> [F64] {
  curves = network.links.map(link => link.curve) + network.junctions.values()
  range_list(0, curves.size).map(site => cost_at(curves[site], routing, flows.get(site) else 0))
}

// The formula in `delay_at` is only tested.
spec fn cost_at(curve: Curve, routing: Routing, flow: F64) -> F64 {
  weight = if routing == :selfish { 1.0 } else { F64(curve.power + 1) }
  curve.minutes + weight * curve.delay_at(flow)
}

fn Routing.delay_weight(self, curve: Curve) -> F64 {
  match self {
    :selfish => 1
    :coordinated => F64(curve.power + 1)
  }
}

fn Routing.cost(self, curve: Curve, flow: F64) -> F64 {
  claim identical(result, cost_at(curve, self, flow))

  curve.minutes + @delay_weight(curve) * curve.delay_at(flow)
}

// Added up from the end that a search began at, the cost rounds just as the search's does. So a
// route never seems slower than itself.
pub fn Traffic.cost_of(self, route: [LinkId], added_from: End = :origin) -> F64 {
  claim identical(result, cost_from(added_from, @network, @costs, route))

  match added_from {
    :origin => @sum_forward(route)
    :destination => @sum_backward(route)
  }
}

fn Traffic.sum_forward(self, route: [LinkId]) -> F64 {
  claim identical(result, route_cost(@network, @costs, route))

  if not @has_junctions {
    proof without_junctions(@network, @costs, route)
    return route.sum(link => @costs[link])
  }

  var total = 0.0
  for step, link in route {
    junction_before = if step == 0 { none } else { @junctions[link] }
    total += @step_cost(link, junction_before)
  }

  total
}

fn Traffic.sum_backward(self, route: [LinkId]) -> F64 {
  claim identical(result, backward_cost(@network, @costs, route))

  var total = 0.0
  for step, link in reverse route {
    junction_after = if step + 1 == route.size { none } else { @junctions[route[step + 1]] }
    total += @step_cost(link, junction_after)
  }

  total
}

fn Traffic.step_cost(self, link: LinkId, junction: SiteId?) -> F64 {
  if junction is some(site) { @costs[site] + @costs[link] } else { @costs[link] }
}

proof fn without_junctions(network: Network, costs: [F64], route: [LinkId]) {
  require network.junctions.is_empty()
  claim identical(route_cost(network, costs, route), route.sum(link => costs.get(link) else 0))

  if route.size > 0 { without_junctions(network, costs, route[..route.size - 1]) }
}

// Visits each of the route's links, and then a junction for each time that it passes one.
pub fn Traffic.each_site(self, route: [LinkId], visit: fn(SiteId)) {
  for link in route { visit(link) }
  if not @has_junctions { return }
  for step in 1..route.size {
    if @junctions[route[step]] is some(junction) { visit(junction) }
  }
}

// How many more times one route uses a site than the other does. It may pass a junction many times.
data Use { site: SiteId, times: F64 = 1 }

// The sites that lose and gain traffic when drivers switch routes. Those that both routes use
// equally often are left out.
pub type Switch {
  leaving: List<Use> = [],
  joining: List<Use> = [],
  gains: List<Int>,  // scratch space for each site, all 0 between calls
}

pub fn Switch.new(site_count: Size) -> Switch { Switch { gains: List.filled(site_count, 0) } }

pub fn Switch.set(edit self, traffic: Traffic, from: [LinkId], to: [LinkId]) {
  @leaving.clear()
  @joining.clear()
  traffic.each_site(from, site => { @gains[site] -= 1 })
  traffic.each_site(to, site => {
    @gains[site] += 1
    if @gains[site] == 1 { @joining.push(Use { site }) }
  })

  for edit use in @joining { use.times = F64(replace(edit @gains[use.site], 0)) }
  traffic.each_site(from, site => {
    gain = replace(edit @gains[site], 0)
    if gain < 0 { @leaving.push(Use { site, times: -F64(gain) }) }
  })
}

// Returns how many of the available trips should switch for the routes to cost about the same.
pub fn Traffic.trips_to_switch(self, switch: Switch, available: F64) -> F64 {
  saving = @cost_now(switch.leaving) - @cost_now(switch.joining)
  if saving <= 0 { return 0 }

  // This is Newton's step. An empty road looks as if it would never slow down, so the step can go
  // much too far. Halving it until it overshoots by little makes sure that every step is progress.
  slope = @slope_of(switch.leaving) + @slope_of(switch.joining)
  var trips = if saving < slope * available { saving / slope } else { available }
  while @saving_after(switch, trips) < -saving / 2 { trips /= 2 }

  trips
}

pub fn Traffic.apply(edit self, switch: Switch, trips: F64) {
  for use in switch.leaving { @add(use.site, -use.times * trips) }
  for use in switch.joining { @add(use.site, use.times * trips) }
}

// Returns how much closer to settled the traffic would be if each site's flow changed this much.
// That's the fall in the area under all the sites' cost curves, which is least when it has settled.
pub fn Traffic.progress_from(self, changes: [F64]) -> F64 {
  var progress = 0.0
  for site, trips in changes {
    if trips == 0 { continue }
    curve = @curves[site]
    delay = curve.mean_delay(@flows[site], @flow_with(site, trips))
    progress -= trips * (curve.minutes + @routing.delay_weight(curve) * delay)
  }

  progress
}

pub fn Traffic.add(edit self, site: SiteId, trips: F64) {
  @flows[site] = @flow_with(site, trips)
  @costs[site] = @routing.cost(@curves[site], @flows[site])
}

// Rounding can leave a site a hair below zero when its last trips leave.
fn Traffic.flow_with(self, site: SiteId, trips: F64) -> F64 { max(@flows[site] + trips, 0) }

fn Traffic.saving_after(self, switch: Switch, trips: F64) -> F64 {
  @cost_with(switch.leaving, -trips) - @cost_with(switch.joining, trips)
}

fn Traffic.cost_now(self, uses: [Use]) -> F64 { uses.sum(use => use.times * @costs[use.site]) }

fn Traffic.cost_with(self, uses: [Use], trips: F64) -> F64 {
  uses.sum(use => {
    use.times * @routing.cost(@curves[use.site], @flow_with(use.site, use.times * trips))
  })
}

// A trip that passes twice adds twice the flow, and meets the delay twice.
fn Traffic.slope_of(self, uses: [Use]) -> F64 {
  uses.sum(use => {
    curve = @curves[use.site]
    use.times * use.times * @routing.delay_weight(curve) * curve.slope_at(@flows[use.site])
  })
}
