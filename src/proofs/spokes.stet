// Why the fastest route in the mirror image, turned around, is the fastest in the network.
part of spokes

proof fn beats_every_route(found: Spokes, demand: Demand, costs: [F64]) {
  require found.tree.is_fastest(costs), found.hub.serves(demand)
  claim found.is_fastest_for(demand, costs)

  if found.hub.end == :origin { return }

  prove every route: List<LinkId> {
    if found.network.is_route(demand.from, demand.to, route) {
      found.cost_for(demand) is some(least)
        and 0 <= least <= backward_cost(found.network, costs, route)
    }
  } by {
    is_mirrored(found.network, found.tree.network, demand.from, demand.to, route)
    costs_the_same(found.network, found.tree.network, costs, route)
  }
}

proof fn is_mirrored(
  network: Network,
  mirror: Network,
  from: PlaceId,
  to: PlaceId,
  route: [LinkId],
) {
  require mirror.mirrors(network), network.is_route(from, to, route)
  claim mirror.is_route(to, from, route.reversed())
}

proof fn costs_the_same(network: Network, mirror: Network, costs: [F64], route: [LinkId]) {
  require mirror.mirrors(network)
  require every i in 1..route.size { network.may_turn(route[i - 1], route[i]) }
  claim identical(route_cost(mirror, costs, route.reversed()), backward_cost(network, costs, route))

  if route.is_empty() { return }
  costs_the_same(network, mirror, costs, route[1..])
}
