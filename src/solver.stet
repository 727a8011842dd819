// Spreads trips over a network until nobody can find a cheaper route.
//
// Each round searches for every journey's cheapest route, which also shows how far the traffic is
// from settled. It then shifts trips among the routes that are known (gradient projection).
import math
import ./journey { Journey, saves_at_most }
import ./network { End, LinkId, Network, cost_from }
import ./spokes { Plan, Spokes }
import ./town { Demand }
import ./traffic { Routing, Switch, Traffic, costs_at }

part proofs/solver

// Shifting trips among known routes is much cheaper than searching for new ones.
const trends_per_round = 6

// With fewer, a trend is mostly noise, and a few networks in 100,000 don't settle.
const sweeps_per_trend = 3

pub data Limits {
  tolerance: F64 = 1e-9,  // Traffic has settled when `Gap.worst_share` is no more than this.
  max_rounds: Int = 500,
}

// How much drivers could still save by switching routes, each on their own.
pub data Gap {
  total: F64 = 0,        // the sum over all trips, in minutes
  worst_share: F64 = 0,  // the most that anyone could save, as a share of what their trip costs
}

pub data Solution {
  journeys: List<Journey>,
  flows: List<F64>,  // for each site
  gap: Gap,
  rounds: Int,
  is_settled: Bool,
}

// There's one sound journey for each demand, in the same order.
pub spec fn accounts_for(journeys: [Journey], network: Network, demands: [Demand]) -> Bool {
  journeys.size == demands.size and every at, journey in journeys {
    journey.demand == demands[at] and journey.is_sound(network)
  }
}

pub fn solve(network: Network, demands: [Demand], routing: Routing, limits: Limits) -> Solution {
  claim accounts_for(result.journeys, network, demands)

  // The flows are those of the routes that it gives, and not of an earlier round's.
  claim identical(result.flows, count_flows(network, result.journeys))

  // If it says that the traffic has settled, then at those flows nobody can find a legal route that
  // saves them more than the tolerance.
  claim if result.is_settled {
    every journey in result.journeys {
      journey.is_within(limits.tolerance, network, costs_at(network, routing, result.flows))
    }
  }

  // It only gives up when the rounds have run out.
  claim result.is_settled or result.rounds >= limits.max_rounds

  plan = Plan.new(network, demands)
  var journeys = on_empty_roads(plan, demands), rounds = 0
  var switch = Switch.new(network.site_count())
  loop {
    spec counted = journeys
    var traffic = Traffic.new(network, routing, count_flows(network, journeys))
    gap = find_cheaper_routes(plan, traffic, edit journeys)
    is_settled = gap.worst_share <= limits.tolerance
    if is_settled or rounds >= limits.max_rounds {
      drop_unused_routes(edit journeys)
      prove every at, journey in journeys {
        journey.demand == counted[at].demand and journey.routes == counted[at].routes
      }

      prove identical(journeys, counted)
      return Solution { journeys, flows: traffic.flows, gap, rounds, is_settled }
    }

    for _ in 0..trends_per_round {
      for _ in 0..sweeps_per_trend { rebalance(edit journeys, edit traffic, edit switch) }
      follow_trend(edit journeys, edit traffic)
    }

    drop_unused_routes(edit journeys)
    rounds += 1
  }
}

fn on_empty_roads(plan: Plan, demands: [Demand]) -> List<Journey> {
  proved require plan.serves(demands)
  claim accounts_for(result, plan.network, demands)
  claim every journey in result { journey.routes == journey.routes_in_use() }

  costs = plan.network.site_curves().map(curve => F64(curve.minutes))
  var journeys = List<Journey?>.filled(demands.size, none)
  plan.each_demand(costs, (at, fastest) => {
    invariant journeys.size == demands.size
    invariant every position, found in journeys {
      if found is some(journey) {
        journey.demand == demands[position]
          and journey.is_sound(plan.network)
          and journey.routes == journey.routes_in_use()
      }
    }

    journeys[at] = Journey.new(demands[at], fastest)
  })

  journeys.map(journey => journey else panic("the plan has every demand"))
}

// Flows are counted afresh in each round, and exactly, so that rounding errors can't pile up.
fn count_flows(network: Network, journeys: [Journey]) -> List<F64> {
  var flows = List.filled(network.site_count(), math.ExactSum.new())
  for journey in journeys {
    for route in journey.routes {
      trips = journey.trips_on(route)
      for link in route.links { flows[link].add(trips) }
      for junction in network.junctions_on(route.links) { flows[junction].add(trips) }
    }
  }

  flows.map(flow => flow.value())
}

fn find_cheaper_routes(plan: Plan, traffic: Traffic, edit journeys: List<Journey>) -> Gap {
  proved require every journey in journeys { journey.is_sound(plan.network) }
  proved require identical(traffic.network, plan.network)
  proved require plan.serves(journeys.map(journey => journey.demand))
  claim accounts_for(journeys, plan.network, (old journeys).map(journey => journey.demand))
  claim every at, journey in journeys {
    journey.routes_in_use() == (old journeys)[at].routes_in_use()
  }

  claim every journey in old journeys { result.covers(journey, plan.network, traffic.costs) }

  var gap = Gap {}
  spec var done = 0
  plan.each_demand(traffic.costs, (at, cheapest) => {
    invariant accounts_for(journeys, plan.network, (old journeys).map(earlier => earlier.demand))
    invariant every later in plan.order[done..] {
      identical(journeys[later], (old journeys)[later])
    }

    invariant every earlier in plan.order[..done] {
      gap.covers((old journeys)[earlier], plan.network, traffic.costs)
    }

    spec done += 1
    edit journey = journeys[at]
    least = cheapest.cost_for(journey.demand) else return
    gap.add(journey, traffic, cheapest.hub.end, least)
    proof is_covered(gap, journey, cheapest, traffic.costs)
    journey.consider(cheapest, traffic)
  })

  prove every at, journey in old journeys {
    plan.order.has(at) and gap.covers(journey, plan.network, traffic.costs)
  }

  gap
}

fn Gap.add(edit self, journey: Journey, traffic: Traffic, end: End, least: F64) {
  claim every share: F64 {
    if @worst_share <= share { old @worst_share <= share }
  }

  claim @covers_saving(journey, traffic.network, traffic.costs, end, least)

  for route in journey.routes {
    cost = traffic.cost_of(route.links, added_from: end)
    if cost <= least { continue }
    @total += journey.trips_on(route) * (cost - least)
    if is_negligible(cost - least, cost) { continue }
    @worst_share = max(@worst_share, (cost - least) / cost)
  }
}

// A trip can be so short that no shift is fine enough to get within the tolerance's share of it. So
// this much doesn't keep traffic from settling, though it's in `Gap.total`, and so in the errors.
fn is_negligible(saving: F64, cost: F64) -> Bool { cost < 1 and saving < 1e-9 }

fn rebalance(edit journeys: List<Journey>, edit traffic: Traffic, edit switch: Switch) {
  claim have_only_routes_of(journeys, old journeys)

  for edit journey in journeys { journey.rebalance(edit traffic, edit switch) }
}

// When two journeys share a road that's sensitive to traffic, each undoes most of the other's
// shift, and they creep toward a balance over thousands of sweeps. This carries on in the direction
// that they're creeping, as far as that helps.
fn follow_trend(edit journeys: List<Journey>, edit traffic: Traffic) {
  claim have_only_routes_of(journeys, old journeys)

  step = best_step(journeys, traffic)
  for edit journey in journeys { journey.follow_trend(step.factor) }
  for site, trips in step.changes { traffic.add(site, trips) }
}

data Step { factor: F64 = 0, changes: List<F64> = [], progress: F64 = 0 }

// Doubles the step until it stops making more progress.
fn best_step(journeys: [Journey], traffic: Traffic) -> Step {
  var best = Step {}, factor = 0.5
  loop {
    var changes = List.filled(traffic.flows.size, 0.0)
    for journey in journeys { journey.preview_trend(traffic, factor, edit changes) }
    progress = traffic.progress_from(changes)
    if progress <= best.progress { return best }
    best = Step { factor, changes, progress }
    factor *= 2
  }
}

fn drop_unused_routes(edit journeys: List<Journey>) {
  claim have_only_routes_of(journeys, old journeys)
  claim every at, journey in journeys {
    journey.routes == (old journeys)[at].routes_in_use()
      and journey.routes == journey.routes_in_use()
  }

  for edit journey in journeys { journey.drop_unused_routes() }
}

spec fn have_only_routes_of(journeys: [Journey], earlier: [Journey]) -> Bool {
  journeys.size == earlier.size
    and every at, journey in journeys { journey.has_only_routes_of(earlier[at]) }
}
