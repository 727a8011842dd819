// Solves a town with selfish and with ideal routing, before and after a proposed change.
import parallel
import ./effect { Effect }
import ./estimate { Estimate }
import ./network { Link, LinkId, Network }
import ./outcome { Outcome }
import ./solver { Limits, accounts_for }
import ./town { Demand }

// `scenarios` has today's network, and then the proposed one if there is one.
pub data Study { scenarios: List<Scenario>, effect: Effect? = none, additions: List<Addition> = [] }

// A road that the proposal builds or reopens, and what it does to the rest of the proposal.
pub data Addition {
  road: Text,
  effect: Effect,
  is_settled: Bool,  // whether the traffic settled without it
}

pub fn run(today: Network, proposed: Network?, demands: [Demand], limits: Limits) -> Study {
  // The scenarios are today's network and then any proposed one, with the same trips.
  claim result.scenarios.size == if proposed is none { 1 } else { 2 }
  claim result.scenarios[0].is_of(today, demands, limits)
  claim if proposed is some(network) { result.scenarios[1].is_of(network, demands, limits) }

  // A proposal is always judged, by selfish routing, and from before to after.
  claim if proposed is none {
    result.effect is none and result.additions.is_empty()
  } else {
    result.effect is some(whole)
      and whole.is_between(result.scenarios[0].selfish, result.scenarios[1].selfish)
  }

  // Every added road is judged once, and no other road is.
  claim if proposed is some(network) {
    are_added_roads(result.additions.map(addition => addition.road), today, network)
  }

  // Each is judged from the proposal with just that road taken out, to the whole proposal.
  claim if proposed is some(network) {
    every addition in result.additions {
      addition.is_between(
        outcome.of(without_road(today, network, addition.road), demands, :selfish, limits),
        result.scenarios[1].selfish,
      )
    }
  }

  changed = proposed else return Study { scenarios: [Scenario.new(today, demands, limits)] }
  (before, after) = parallel.both_complete(
    () => Scenario.new(today, demands, limits),
    () => Scenario.new(changed, demands, limits),
  )
  overall = effect.between(before.selfish, after.selfish)

  // A harmful road can hide in a proposal that helps overall, so each is taken out in turn.
  additions = parallel.map(added_roads(today, changed), road => {
    without = outcome.of(without_road(today, changed, road), demands, :selfish, limits)
    Addition {
      road,
      effect: effect.between(without, after.selfish),
      is_settled: without.solution.is_settled,
    }
  })

  Study { scenarios: [before, after], effect: overall, additions }
}

spec fn Addition.is_between(self, without: Outcome, whole: Outcome) -> Bool {
  @effect.is_between(without, whole) and @is_settled == without.solution.is_settled
}

// Whether this link is part of the road, and is open only after the change.
spec fn is_added(before: Network, after: Network, road: Text, link: Int) -> Bool {
  after.is_open(link) and not before.is_open(link) and after.links[link].road == road
}

spec fn are_added_roads(roads: [Text], before: Network, after: Network) -> Bool {
  (every road: Text {
    roads.has(road) == any link in 0..after.links.size { is_added(before, after, road, link) }
  }) and every at, road in roads { not roads[..at].has(road) }
}

fn added_roads(before: Network, after: Network) -> List<Text> {
  claim are_added_roads(result, before, after)

  var roads = List<Text>()
  for id, link in after.links {
    if link.is_open and not was_open(before, id) { roads.push_unique(link.road) }
  }

  roads
}

// Returns the changed network, except that the road is no more open than it was before.
fn without_road(before: Network, after: Network, road: Text) -> Network {
  claim result.places == after.places and result.links.size == after.links.size
  claim every id, link in after.links {
    identical(result.links[id], Link {
      ..link,
      is_open: link.is_open and not is_added(before, after, road, id),
    })
  }

  var network = copy after
  for id, link in after.links {
    if link.road == road and not was_open(before, id) { network.set_open(id, false) }
  }

  network
}

fn was_open(before: Network, link: LinkId) -> Bool {
  link < before.links.size and before.links[link].is_open
}

pub type Scenario {
  pub readonly network: Network,
  pub readonly demands: List<Demand>,
  pub readonly selfish: Outcome,
  pub readonly ideal: Outcome,
}
  // Each trip is on a legal route, unless it has none.
  claim accounts_for(@selfish.solution.journeys, @network, @demands)
  claim accounts_for(@ideal.solution.journeys, @network, @demands)

spec fn Scenario.is_of(self, network: Network, demands: [Demand], limits: Limits) -> Bool {
  identical(@network, network)
    and @demands == demands
    and identical(@selfish, outcome.of(network, @demands, :selfish, limits))
    and identical(@ideal, outcome.of(network, @demands, :coordinated, limits))
}

fn Scenario.new(network: Network, demands: [Demand], limits: Limits) -> Scenario {
  claim result.is_of(network, demands, limits)

  (selfish, ideal) = parallel.both_complete(
    () => outcome.of(network, demands, :selfish, limits),
    () => outcome.of(network, demands, :coordinated, limits),
  )
  Scenario { network, demands, selfish, ideal }
}

// `at` is a position in `demands`.
pub fn Scenario.is_stranded(self, at: Size) -> Bool {
  claim result == @network.is_cut_off(@demands[at].from, @demands[at].to)

  @selfish.solution.journeys[at].is_stranded()
}

pub data TripCounts { routed: Int, stranded: Int }

pub fn Scenario.trip_counts(self) -> TripCounts {
  claim result.routed + result.stranded == @demands.sum(demand => demand.trips)
  claim result.stranded == @demands.sum(demand => {
    if @network.is_cut_off(demand.from, demand.to) { demand.trips } else { 0 }
  })

  var routed = 0, stranded = 0
  for at, demand in @demands {
    if @is_stranded(at) { stranded += demand.trips } else { routed += demand.trips }
  }

  TripCounts { routed, stranded }
}

// Returns the minutes that would be saved if everyone took the route that they were told to.
pub fn Scenario.lost_to_selfishness(self) -> Estimate {
  claim identical(result.value, @selfish.total.value - @ideal.total.value)
  claim identical(result.error, @selfish.total.error + @ideal.total.error)

  @selfish.total.minus(@ideal.total)
}
