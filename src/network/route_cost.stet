// What a route costs, given the cost of each site. The claims of the search and the solver are
// stated in these terms, so this mustn't share its sums with them.
part of network

pub type End = origin | destination

// A route's cost, added up from one of its ends. The two sums differ only in how they round.
pub spec fn cost_from(end: End, network: Network, costs: [F64], route: [LinkId]) -> F64 {
  match end {
    :origin => route_cost(network, costs, route)
    :destination => backward_cost(network, costs, route)
  }
}

// Each link counts once, and so does the junction between it and the link before. They're added up
// in the order that they're driven, and round as floats do.
pub spec fn route_cost(network: Network, costs: [F64], route: [LinkId]) -> F64 {
  last = route.last() else return 0
  step = if route.size == 1 { costs.get(last) else 0 } else { onward_cost(network, costs, last) }
  route_cost(network, costs, route[..route.size - 1]) + step
}

// The same links and junctions, added up from the last to the first.
pub spec fn backward_cost(network: Network, costs: [F64], route: [LinkId]) -> F64 {
  first = route.first() else return 0
  drive = costs.get(first) else 0
  junction = if route.size == 1 { none } else { network.junction_before(route[1]) }
  step = if junction is some(site) { (costs.get(site) else 0) + drive } else { drive }
  backward_cost(network, costs, route[1..]) + step
}

// The cost of passing the place where a link starts, and then driving the link.
pub spec fn onward_cost(network: Network, costs: [F64], link: Int) -> F64 {
  opaque

  claim if (every cost in costs { cost >= 0 }) { 0 <= (costs.get(link) else 0) <= result }

  drive = costs.get(link) else 0
  junction = network.junction_before(link) else return drive
  (costs.get(junction) else 0) + drive
}
