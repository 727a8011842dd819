// Finds the journeys that a change makes worse, and puts the worst first.
import ./outcome { Outcome }
import ./shown_minutes
import ./statement { Trips }

pub data Setback {
  journey: Size,  // its position in the table of journeys
  trips: Trips,
  loss: Loss,
}

pub type Loss =
  | route
  | minutes(F64)  // for all of its trips together

// Both outcomes have to be of selfish routing, for the same demands.
pub fn find_all(before: Outcome, after: Outcome) -> List<Setback> {
  require have_as_many_journeys(before, after)

  // Just the journeys that are worse are listed, with their trips and what they lose.
  claim every setback in result { setback.is_between(before, after) }
  claim every at in 0..before.solution.journeys.size {
    if is_cut_off(before, after, at) or is_slower(before, after, at) {
      any setback in result { setback.journey == at }
    }
  }

  // None is listed twice, and those that lose their route come first, most trips first.
  claim every at, later in result {
    every earlier in result[..at] {
      earlier.journey != later.journey
        and if later.loss is :route { earlier.loss is :route and earlier.trips >= later.trips }
    }
  }

  var found = List<Setback>()
  for at, journey in before.solution.journeys {
    invariant every place, later in found {
      later.journey < at and every earlier in found[..place] { earlier.journey < later.journey }
    }

    if loss_of(before, after, at) is some(loss) {
      found.push(Setback { journey: at, trips: journey.demand.trips, loss })
    }
  }

  found.sorted_by(setback => setback.rank())
}

// Returns the journeys that show a longer time, though the solver's error could explain it.
pub fn find_inconclusive(before: Outcome, after: Outcome) -> List<Size> {
  require have_as_many_journeys(before, after)

  // A journey that looks slower is either here, once, or among those that `find_all` lists.
  claim every at in 0..before.solution.journeys.size {
    result.has(at) == (looks_slower(before, after, at) and not is_slower(before, after, at))
  }

  claim every place, at in result {
    at < before.solution.journeys.size
      and not is_cut_off(before, after, at)
      and every earlier in result[..place] { earlier < at }
  }

  var found = List<Size>()
  for at in 0..before.solution.journeys.size {
    if looks_slower(before, after, at) and loss_of(before, after, at) is none { found.push(at) }
  }

  found
}

fn have_as_many_journeys(before: Outcome, after: Outcome) -> Bool {
  count = before.solution.journeys.size
  after.solution.journeys.size == count
    and before.journey_minutes.size == count
    and after.journey_minutes.size == count
}

// Whether the table of journeys shows a longer time after than before.
fn looks_slower(before: Outcome, after: Outcome, at: Size) -> Bool {
  not before.solution.journeys[at].is_stranded()
    and not after.solution.journeys[at].is_stranded()
    and shown_minutes.value(after.average_minutes(at))
      > shown_minutes.value(before.average_minutes(at))
}

spec fn Setback.is_between(self, before: Outcome, after: Outcome) -> Bool {
  @trips == before.solution.journeys[@journey].demand.trips and match @loss {
    :route => is_cut_off(before, after, @journey)
    :minutes(extra) => is_slower(before, after, @journey)
      and identical(extra, after.journey_minutes[@journey] - before.journey_minutes[@journey])
  }
}

spec fn has_route(outcome: Outcome, at: Size) -> Bool {
  not outcome.solution.journeys[at].routes.is_empty()
}

spec fn is_cut_off(before: Outcome, after: Outcome, at: Size) -> Bool {
  has_route(before, at) and not has_route(after, at)
}

// A rise that's no larger than both errors together may be no rise at all.
spec fn is_slower(before: Outcome, after: Outcome, at: Size) -> Bool {
  has_route(before, at)
    and has_route(after, at)
    and after.journey_minutes[at] - before.journey_minutes[at]
      > after.journey_total(at).error + before.journey_total(at).error
}

fn loss_of(before: Outcome, after: Outcome, at: Size) -> Loss? {
  if before.solution.journeys[at].is_stranded() { return none }
  if after.solution.journeys[at].is_stranded() { return :route }
  extra = after.journey_total(at).minus(before.journey_total(at))
  if extra.sign() == :positive { :minutes(extra.value) } else { none }
}

// The least comes first.
fn Setback.rank(self) -> (Int, Int, F64) {
  match @loss {
    :route => (0, -@trips, 0)
    :minutes(extra) => (1, 0, -shown_minutes.value(extra))
  }
}
