// Why comparing each route with the cheapest covers every other route that a driver could take.
part of solver

spec fn Gap.covers(self, journey: Journey, network: Network, costs: [F64]) -> Bool {
  every share: F64 {
    if @worst_share <= share { journey.is_within(share, network, costs) }
  }
}

spec fn Gap.covers_saving(
  self,
  journey: Journey,
  network: Network,
  costs: [F64],
  end: End,
  least: F64,
) -> Bool {
  every share: F64 {
    if @worst_share <= share {
      every route in journey.routes {
        saves_at_most(share, cost_from(end, network, costs, route.links), least)
      }
    }
  }
}

proof fn is_covered(gap: Gap, journey: Journey, cheapest: Spokes, costs: [F64]) {
  require cheapest.hub.serves(journey.demand) and cheapest.are_fastest(costs)
  require cheapest.cost_for(journey.demand) is some(cost)
    and gap.covers_saving(journey, cheapest.network, costs, cheapest.hub.end, cost)
  claim gap.covers(journey, cheapest.network, costs)

  least = cheapest.cost_for(journey.demand) else return
  prove every share: F64 {
    if gap.worst_share <= share { journey.is_within(share, cheapest.network, costs) }
  } by {
    prove every route in journey.routes {
      every other: List<LinkId> {
        if cheapest.network.is_route(journey.demand.from, journey.demand.to, other) {
          saves_at_most(
            share,
            cost_from(cheapest.hub.end, cheapest.network, costs, route.links),
            cost_from(cheapest.hub.end, cheapest.network, costs, other),
          )
        }
      }
    } by {
      dearer_saves_less(
        share,
        cost_from(cheapest.hub.end, cheapest.network, costs, route.links),
        least,
        cost_from(cheapest.hub.end, cheapest.network, costs, other),
      )
    }
  }
}

proof fn dearer_saves_less(share: F64, cost: F64, least: F64, other: F64) {
  require 0 <= least <= other, saves_at_most(share, cost, least)
  claim saves_at_most(share, cost, other)
}
