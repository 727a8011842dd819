// Solves a town before and after a proposed change, and judges the change and each road that it
// adds.
import parallel
import ./added { are_whole_proposal, roads_and_groups, with_roads_alone, without_roads }
import ./effect { Effect }
import ./network { Network }
import ./outcome { Outcome }
import ./scenario { Scenario }
import ./solver { Limits }
import ./town { Demand }

pub data Study {
  scenarios: List<Scenario>,  // today's network, and then the proposed one if there is one
  effect: Effect? = none,
  judged_with_rest: List<JudgedRoads> = [],  // with the rest of the proposal in place
  judged_alone: List<JudgedRoads> = [],      // in today's town
}

// One road that the proposal builds or reopens, or one group of them, and what it does.
pub data JudgedRoads {
  roads: List<Text>,
  effect: Effect,
  is_settled: Bool,  // whether the traffic settled in the extra solution that judging it took
}

pub fn JudgedRoads.name(self) -> Text { @roads.join(" + ") }

pub fn run(today: Network, proposed: Network?, demands: [Demand], limits: Limits) -> Study {
  // The scenarios are today's network and then any proposed one, with the same trips.
  claim result.scenarios.size == if proposed is none { 1 } else { 2 }
  claim result.scenarios[0].is_of(today, demands, limits)
  claim if proposed is some(network) { result.scenarios[1].is_of(network, demands, limits) }

  // A proposal is always judged, by selfish routing, and from before to after.
  claim if proposed is none {
    result.effect is none and result.judged_with_rest.is_empty() and result.judged_alone.is_empty()
  } else {
    result.effect is some(whole)
      and whole.is_between(result.scenarios[0].selfish, result.scenarios[1].selfish)
  }

  // Every added road is judged once, and then every group of them, and nothing else is.
  claim if proposed is some(network) {
    result.judged_with_rest.map(judged => judged.roads) == roads_and_groups(today, network)
  }

  // Each is judged from the proposal with just its roads taken out, to the whole proposal.
  claim if proposed is some(network) {
    every judged in result.judged_with_rest {
      judged.is_between(
        outcome.of(without_roads(today, network, judged.roads), demands, :selfish, limits),
        result.scenarios[1].selfish,
      )
    }
  }

  // Each is also judged alone, in the same order, unless one of them is the whole proposal.
  claim if proposed is some(network) {
    if result.judged_with_rest is [only] and are_whole_proposal(today, network, only.roads) {
      result.judged_alone.is_empty()
    } else {
      result.judged_alone.map(judged => judged.roads)
        == result.judged_with_rest.map(judged => judged.roads)
    }
  }

  // That goes from today's town, to that town with just its roads added.
  claim if proposed is some(network) {
    every judged in result.judged_alone {
      judged.is_alone_between(
        result.scenarios[0].selfish,
        outcome.of(with_roads_alone(today, network, judged.roads), demands, :selfish, limits),
      )
    }
  }

  changed = proposed else return Study { scenarios: [Scenario.new(today, demands, limits)] }
  (before, after) = parallel.both_complete(
    () => Scenario.new(today, demands, limits),
    () => Scenario.new(changed, demands, limits),
  )
  overall = effect.between(before.selfish, after.selfish)

  // A harmful road can hide in a proposal that helps overall, so each is taken out in turn.
  candidates = roads_and_groups(today, changed)
  judged_with_rest = parallel.map(candidates, roads => judge_with_rest(today, after, roads, limits))

  // It can also hide behind another change, such as a road that does the same harm.
  is_whole = candidates is [only] and are_whole_proposal(today, changed, only)
  judged_alone = parallel.map(if is_whole { [] } else { candidates }, roads => {
    judge_alone(before, changed, roads, limits)
  })

  Study { scenarios: [before, after], effect: overall, judged_with_rest, judged_alone }
}

fn judge_with_rest(
  today: Network,
  whole: Scenario,
  roads: List<Text>,
  limits: Limits,
) -> JudgedRoads {
  claim result.roads == roads
  claim result.is_between(
    outcome.of(without_roads(today, whole.network, roads), whole.demands, :selfish, limits),
    whole.selfish,
  )

  without = outcome.of(without_roads(today, whole.network, roads), whole.demands, :selfish, limits)
  JudgedRoads {
    roads,
    effect: effect.between(without, whole.selfish),
    is_settled: without.solution.is_settled,
  }
}

fn judge_alone(
  today: Scenario,
  proposed: Network,
  roads: List<Text>,
  limits: Limits,
) -> JudgedRoads {
  claim result.roads == roads
  claim result.is_alone_between(
    today.selfish,
    outcome.of(with_roads_alone(today.network, proposed, roads), today.demands, :selfish, limits),
  )

  network = with_roads_alone(today.network, proposed, roads)
  alone = outcome.of(network, today.demands, :selfish, limits)
  JudgedRoads {
    roads,
    effect: effect.between(today.selfish, alone),
    is_settled: alone.solution.is_settled,
  }
}

spec fn JudgedRoads.is_between(self, without: Outcome, whole: Outcome) -> Bool {
  @effect.is_between(without, whole) and @is_settled == without.solution.is_settled
}

spec fn JudgedRoads.is_alone_between(self, today: Outcome, alone: Outcome) -> Bool {
  @effect.is_between(today, alone) and @is_settled == alone.solution.is_settled
}
