// Solves a town with selfish and with ideal routing, before and after a proposed change.
import parallel
import ./effect { Effect }
import ./estimate { Estimate }
import ./network { LinkId, Network }
import ./outcome { Outcome }
import ./solver { Limits, accounts_for }
import ./town { Demand }

// `scenarios` has today's network, and then the proposed one if there is one.
pub data Study { scenarios: List<Scenario>, effect: Effect? = none, additions: List<Addition> = [] }

// A road that the proposal builds or reopens, and what it does to the rest of the proposal.
pub data Addition {
  road: Text,
  effect: Effect,
  is_settled: Bool,  // whether the traffic settled without it
}

pub fn run(today: Network, proposed: Network?, demands: [Demand], limits: Limits) -> Study {
  changed = proposed else return Study { scenarios: [Scenario.new(today, demands, limits)] }
  (before, after) = parallel.both_complete(
    () => Scenario.new(today, demands, limits),
    () => Scenario.new(changed, demands, limits),
  )
  overall = effect.between(before.selfish, after.selfish)
  additions = parallel.map(added_roads(today, changed).entry_list(), added => {
    judge_addition(after, added.key, added.value, limits)
  })

  Study { scenarios: [before, after], effect: overall, additions }
}

// Returns, by road, the links that are open only after the change.
fn added_roads(before: Network, after: Network) -> Map<Text, List<LinkId>> {
  var roads = Map<Text, List<LinkId>>()
  for id, link in after.links {
    was_open = id < before.links.size and before.links[id].is_open
    if link.is_open and not was_open { roads.get_or_insert(link.road, []).push(id) }
  }

  roads
}

// A harmful road can hide in a proposal that helps overall, so each is taken out in turn.
fn judge_addition(proposal: Scenario, road: Str, links: [LinkId], limits: Limits) -> Addition {
  var network = copy proposal.network
  for link in links { network.set_open(link, false) }
  without = outcome.of(network, proposal.demands, :selfish, limits)
  Addition {
    road,
    effect: effect.between(without, proposal.selfish),
    is_settled: without.solution.is_settled,
  }
}

pub type Scenario {
  pub readonly network: Network,
  pub readonly demands: List<Demand>,
  pub readonly selfish: Outcome,
  pub readonly ideal: Outcome,
}
  // Each trip is on a legal route, unless it has none.
  claim accounts_for(@selfish.solution.journeys, @network, @demands)
  claim accounts_for(@ideal.solution.journeys, @network, @demands)

fn Scenario.new(network: Network, demands: [Demand], limits: Limits) -> Scenario {
  claim identical(result.network, network) and result.demands == demands

  (selfish, ideal) = parallel.both_complete(
    () => outcome.of(network, demands, :selfish, limits),
    () => outcome.of(network, demands, :coordinated, limits),
  )
  Scenario { network, demands, selfish, ideal }
}

// `at` is a position in `demands`.
pub fn Scenario.is_stranded(self, at: Size) -> Bool {
  claim result == @network.is_cut_off(@demands[at].from, @demands[at].to)

  @selfish.solution.journeys[at].is_stranded()
}

pub data TripCounts { routed: Int, stranded: Int }

pub fn Scenario.trip_counts(self) -> TripCounts {
  claim result.routed + result.stranded == @demands.sum(demand => demand.trips)
  claim result.stranded == @demands.sum(demand => {
    if @network.is_cut_off(demand.from, demand.to) { demand.trips } else { 0 }
  })

  var routed = 0, stranded = 0
  for at, demand in @demands {
    if @is_stranded(at) { stranded += demand.trips } else { routed += demand.trips }
  }

  TripCounts { routed, stranded }
}

// Returns the minutes that would be saved if everyone took the route that they were told to.
pub fn Scenario.lost_to_selfishness(self) -> Estimate { @selfish.total.minus(@ideal.total) }
