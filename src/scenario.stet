// One network and its trips, solved with selfish and with ideal routing.
import parallel
import ./estimate { Estimate }
import ./network { Network }
import ./outcome { Outcome }
import ./solver { Limits, accounts_for }
import ./town { Demand }

pub type Scenario {
  pub readonly network: Network,
  pub readonly demands: List<Demand>,
  pub readonly selfish: Outcome,
  pub readonly ideal: Outcome,
}
  // Each trip is on a legal route, unless it has none.
  claim accounts_for(@selfish.solution.journeys, @network, @demands)
  claim accounts_for(@ideal.solution.journeys, @network, @demands)

pub spec fn Scenario.is_of(self, network: Network, demands: [Demand], limits: Limits) -> Bool {
  identical(@network, network)
    and @demands == demands
    and identical(@selfish, outcome.of(network, @demands, :selfish, limits))
    and identical(@ideal, outcome.of(network, @demands, :coordinated, limits))
}

pub fn Scenario.new(network: Network, demands: [Demand], limits: Limits) -> Scenario {
  claim result.is_of(network, demands, limits)

  (selfish, ideal) = parallel.both_complete(
    () => outcome.of(network, demands, :selfish, limits),
    () => outcome.of(network, demands, :coordinated, limits),
  )
  Scenario { network, demands, selfish, ideal }
}

// `at` is a position in `demands`.
pub fn Scenario.is_stranded(self, at: Size) -> Bool {
  claim result == @network.is_cut_off(@demands[at].from, @demands[at].to)

  @selfish.solution.journeys[at].is_stranded()
}

pub data TripCounts { routed: Int, stranded: Int }

pub fn Scenario.trip_counts(self) -> TripCounts {
  claim result.routed + result.stranded == @demands.sum(demand => demand.trips)
  claim result.stranded == @demands.sum(demand => {
    if @network.is_cut_off(demand.from, demand.to) { demand.trips } else { 0 }
  })

  var routed = 0, stranded = 0
  for at, demand in @demands {
    if @is_stranded(at) { stranded += demand.trips } else { routed += demand.trips }
  }

  TripCounts { routed, stranded }
}

// Returns the minutes that would be saved if everyone took the route that they were told to.
pub fn Scenario.lost_to_selfishness(self) -> Estimate {
  claim identical(result.value, @selfish.total.value - @ideal.total.value)
  claim identical(result.error, @selfish.total.error + @ideal.total.error)

  @selfish.total.minus(@ideal.total)
}
