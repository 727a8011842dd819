// The travel times of a solved network, and how far their total may be from the exact answer.
import math
import ./curve { Curve }
import ./estimate { Estimate }
import ./network { Network }
import ./solver { Limits, Solution }
import ./town { Demand }
import ./traffic { Routing, Traffic }

pub data Outcome {
  solution: Solution,
  times: Traffic,  // Its costs are plain minutes, whatever the routing was.
  journey_minutes: List<F64>,  // for each journey, the total over its trips
  total: Estimate,  // With selfish routing, its error also holds for any of the journeys.
  trip_error: F64,  // how far any journey's average minutes may be from the exact answer
}

pub fn of(network: Network, demands: [Demand], routing: Routing, limits: Limits) -> Outcome {
  claim solver.accounts_for(result.solution.journeys, network, demands)
  claim identical(result.solution, solver.solve(network, demands, routing, limits))

  // The times are those at the solution's flows, and the total has every journey in it.
  claim identical(result.times.costs, traffic.costs_at(network, :selfish, result.solution.flows))
  claim result.journey_minutes.size == demands.size
  claim identical(result.total.value, math.exact_sum(result.journey_minutes))

  solution = solver.solve(network, demands, routing, limits)
  times = Traffic.new(network, :selfish, solution.flows)
  journey_minutes = solution.journeys.map(journey => {
    journey.routes.sum(route => journey.trips_on(route) * times.cost_of(route.links))
  })

  value = math.exact_sum(journey_minutes)
  gap = solution.gap.total + value * rounding_share(network, routing) + most_underflow(network)
  (error, trip_error) = match routing {
    :selfish =>
      selfish_errors(network, solution.flows, gap, demands.sum(demand => F64(demand.trips)))
    // The total is what coordinated routing minimizes, and it's convex, so the gap bounds it. That
    // says nothing of how it's shared among the journeys.
    :coordinated => (gap, F64.infinity())
  }

  Outcome { solution, times, journey_minutes, total: Estimate { value, error }, trip_error }
}

pub fn Outcome.average_minutes(self, at: Size) -> F64 {
  @journey_minutes[at] / F64(@solution.journeys[at].demand.trips)
}

// Returns the total over one journey's trips, with selfish routing. Both bounds hold, and in a
// large town the total's is far wider than most journeys need.
pub fn Outcome.journey_total(self, at: Size) -> Estimate {
  trips = F64(@solution.journeys[at].demand.trips)
  Estimate { value: @journey_minutes[at], error: min(trips * @trip_error, @total.error) }
}

// Near zero, rounding can lose 5e-324 minutes, however small the number is. The largest load, flow
// and number of links can't multiply that to more than 1e-90. Repeated passes multiply a junction's
// flow, and its total grows with at most the 11th power of that.
fn most_underflow(network: Network) -> F64 { 1e-90 * F64(most_uses(network).max() else 1).powi(11) }

// Returns how often a route can use each site. None gains by driving a link twice, so each pass at
// a junction leaves by a different exit.
fn most_uses(network: Network) -> List<Int> {
  List.filled(network.links.size, 1)
    + network.junctions.map((place, _) => network.places[place].exits.size)
}

// Returns the most that rounding can hide of the gap, as a share of the total time. The gap
// compares two routes' costs, each a sum over at most all the links, and a link's own cost, with
// that of the junction before it, is out by less than 100 roundings. A coordinated cost is up to 11
// times the travel time.
fn rounding_share(network: Network, routing: Routing) -> F64 {
  cost_per_minute = match routing {
    :selfish => 1.0
    :coordinated => 11.0
  }

  2 * F64(network.links.size + 100) * F64.epsilon() * cost_per_minute
}

// Returns bounds on how far the total time, and any one trip's, are from the exact equilibrium's.
//
// The gap alone is no such bound: drivers who save a little by switching can cost the others a lot.
// Let each site have flow x, and let dx and dt be how its flow and time differ at the equilibrium.
// 1. Nobody can save at the equilibrium, and only `gap` can be saved here, so sum(dx * dt) <= gap.
// 2. Pricing each one's routes at the other's times shows that the totals differ by at most
//    gap + sum(x * |dt|). That holds for any subset of the journeys too.
// 3. If a site's slope is at most s between the two flows, then dt^2 / s <= dx * dt. So by Cauchy
//    and Schwarz, sum(x * |dt|) <= sqrt(gap * sum(x^2 * s)).
// 4. A journey of n trips puts at most n * min(x, uses) on a site, where `uses` is how often a
//    route can use it. That can stand for x in steps 2 and 3, and dividing by n gives a bound for a
//    trip.
fn selfish_errors(network: Network, flows: [F64], gap: F64, all_trips: F64) -> (F64, F64) {
  uses = most_uses(network)
  var sensitivity = 0.0, trip_sensitivity = 0.0
  for site, curve in network.site_curves() {
    if curve.delay_at_capacity() == 0 { continue }
    most_flow = min(flows[site] + most_extra_flow(curve, gap), F64(uses[site]) * all_trips)
    trip_flow = min(flows[site], F64(uses[site]))
    slope = curve.slope_at(most_flow)
    sensitivity += flows[site] * flows[site] * slope
    trip_sensitivity += trip_flow * trip_flow * slope
  }

  (gap + gap.sqrt() * sensitivity.sqrt(), gap + gap.sqrt() * trip_sensitivity.sqrt())
}

// An extra flow of dx adds at least `delay_at(dx)` to the time, and dx * dt can't exceed the gap.
fn most_extra_flow(curve: Curve, gap: F64) -> F64 {
  curve.capacity
    * (gap / (curve.delay_at_capacity() * curve.capacity)).pow(1 / F64(curve.power + 1))
}
