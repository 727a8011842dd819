// What a change does to the town's travel, and the verdict on it.
import math
import ./estimate { Estimate }
import ./journey { Journey }
import ./outcome { Outcome }

// Times are compared only for the trips that have a route both before and after. Otherwise cutting
// people off would look like a saving, and connecting them like a loss.
pub data Effect {
  cut_off_trips: Int,
  connected_trips: Int,
  compared_trips: Int,
  before: Estimate,  // the total minutes of the compared trips
  after: Estimate,
}

pub type Verdict =
  | cuts_off
  | connects
  | connects_but_worse  // for the trips that already had a route
  | better
  | worse
  | inconclusive

pub spec fn Effect.is_between(self, before: Outcome, after: Outcome) -> Bool {
  (earlier, later) = (before.solution.journeys, after.solution.journeys)
  if earlier.size != later.size { return false }
  journeys = range_list(0, later.size)
  compared = journeys.filter(at => has_both_routes(earlier[at], later[at]))

  // The trips that lose, gain or keep a route are counted exactly.
  @cut_off_trips == journeys.sum(at => lost(earlier[at], later[at]))
    and @connected_trips == journeys.sum(at => gained(earlier[at], later[at]))
    and @compared_trips == journeys.sum(at => kept(earlier[at], later[at]))
    and is_total_of(@before, before, compared)
    and is_total_of(@after, after, compared)
}

// The total is the sum of just these journeys' minutes, with the whole of the outcome's error.
spec fn is_total_of(total: Estimate, outcome: Outcome, journeys: [Int]) -> Bool {
  minutes = journeys.map(at => outcome.journey_minutes.get(at) else 0)
  minutes.size <= 1 << 48  // No list in code is longer.
    and identical(total.value, math.exact_sum(minutes))
    and identical(total.error, outcome.total.error)
}

// Both outcomes have to be of selfish routing, for the same demands.
pub fn between(before: Outcome, after: Outcome) -> Effect {
  require before.solution.journeys.size == after.solution.journeys.size
  claim result.is_between(before, after)

  var cut_off_trips = 0, connected_trips = 0, compared_trips = 0
  var minutes_before = List<F64>(), minutes_after = List<F64>()
  for at, journey in before.solution.journeys {
    spec compared = range_list(0, at).filter(
      done => has_both_routes(before.solution.journeys[done], after.solution.journeys[done])
    )

    invariant identical(
      minutes_before,
      compared.map(done => before.journey_minutes.get(done) else 0),
    )
    invariant identical(minutes_after, compared.map(done => after.journey_minutes.get(done) else 0))

    trips = journey.demand.trips
    match (journey.is_stranded(), after.solution.journeys[at].is_stranded()) {
      (true, true) => {}
      (true, false) => connected_trips += trips
      (false, true) => cut_off_trips += trips
      (false, false) => {
        compared_trips += trips
        minutes_before.push(before.journey_minutes[at])
        minutes_after.push(after.journey_minutes[at])
      }
    }
  }

  Effect {
    cut_off_trips,
    connected_trips,
    compared_trips,
    before: Estimate { value: math.exact_sum(minutes_before), error: before.total.error },
    after: Estimate { value: math.exact_sum(minutes_after), error: after.total.error },
  }
}

spec fn lost(before: Journey, after: Journey) -> Int {
  if after.routes.is_empty() and not before.routes.is_empty() { before.demand.trips } else { 0 }
}

spec fn gained(before: Journey, after: Journey) -> Int {
  if before.routes.is_empty() and not after.routes.is_empty() { before.demand.trips } else { 0 }
}

spec fn kept(before: Journey, after: Journey) -> Int {
  if has_both_routes(before, after) { before.demand.trips } else { 0 }
}

spec fn has_both_routes(before: Journey, after: Journey) -> Bool {
  not before.routes.is_empty() and not after.routes.is_empty()
}

pub fn Effect.change(self) -> Estimate { @after.minus(@before) }

pub fn Effect.verdict(self) -> Verdict {
  spec rise = @after.value - @before.value
  spec error = @after.error + @before.error
  spec has_same_trips = @cut_off_trips <= 0 and @connected_trips <= 0

  // However much time it saves the rest, a change that cuts trips off is reported as that.
  claim (result == :cuts_off) == (@cut_off_trips > 0)

  // A change that's no larger than the error is never called better or worse.
  claim (result == :inconclusive) == (has_same_trips and not rise.abs() > error)

  // One that's larger is always called one or the other.
  claim if has_same_trips and error >= 0 {
    (result == :worse) == (rise > error) and (result == :better) == (rise < -error)
  }

  // One that connects trips, and cuts none off, is reported as that.
  claim (result is :connects | :connects_but_worse)
    == (@connected_trips > 0 and @cut_off_trips <= 0)

  // Connecting trips never hides that the rest lose time, and they're only said to if they do.
  claim (result is :worse | :connects_but_worse) == (@cut_off_trips <= 0 and rise > error)

  if @cut_off_trips > 0 { return :cuts_off }
  sign = @change().sign()
  if @connected_trips > 0 {
    return if sign == :positive { :connects_but_worse } else { :connects }
  }

  match sign {
    :negative => :better
    :positive => :worse
    :inconclusive => :inconclusive
  }
}
