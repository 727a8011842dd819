// Why comparing each route with the cheapest covers every other route that a driver could take.
part of solver

spec fn Gap.covers(self, journeys: [Journey], network: Network, costs: [F64]) -> Bool {
  every share: F64 {
    if @worst_share <= share {
      every journey in journeys { journey.is_within(share, network, costs) }
    }
  }
}

spec fn Gap.covers_saving(
  self,
  journey: Journey,
  network: Network,
  costs: [F64],
  least: F64,
) -> Bool {
  every share: F64 {
    if @worst_share <= share {
      every route in journey.routes {
        saves_at_most(share, route_cost(network, costs, route.links), least)
      }
    }
  }
}

proof fn is_covered(gap: Gap, journey: Journey, cheapest: Tree, costs: [F64]) {
  require cheapest.origin == journey.demand.from and cheapest.is_fastest(costs)
  require cheapest.cost_to(journey.demand.to) is some(cost)
    and gap.covers_saving(journey, cheapest.network, costs, cost)
  claim every share: F64 {
    if gap.worst_share <= share { journey.is_within(share, cheapest.network, costs) }
  }

  least = cheapest.cost_to(journey.demand.to) else return
  prove every share: F64 {
    if gap.worst_share <= share { journey.is_within(share, cheapest.network, costs) }
  } by {
    prove every route in journey.routes {
      every other: List<LinkId> {
        if cheapest.network.is_route(journey.demand.from, journey.demand.to, other) {
          saves_at_most(
            share,
            route_cost(cheapest.network, costs, route.links),
            route_cost(cheapest.network, costs, other),
          )
        }
      }
    } by {
      dearer_saves_less(
        share,
        route_cost(cheapest.network, costs, route.links),
        least,
        route_cost(cheapest.network, costs, other),
      )
    }
  }
}

proof fn dearer_saves_less(share: F64, cost: F64, least: F64, other: F64) {
  require 0 <= least <= other, saves_at_most(share, cost, least)
  claim saves_at_most(share, cost, other)
}
