// Finds the journeys that a change makes worse, and puts the worst first.
import ./outcome { Outcome }
import ./statement { Trips }

pub data Setback {
  journey: Size,  // its position in the table of journeys
  trips: Trips,
  loss: Loss,
}

pub type Loss =
  | route
  | minutes(F64)  // for all of its trips together

pub const shown_places = 2

// Both outcomes have to be of selfish routing, for the same demands.
pub fn find_all(before: Outcome, after: Outcome) -> List<Setback> {
  require before.solution.journeys.size == after.solution.journeys.size

  var found = List<Setback>()
  for at, journey in before.solution.journeys {
    if loss_of(before, after, at) is some(loss) {
      found.push(Setback { journey: at, trips: journey.demand.trips, loss })
    }
  }

  found.sorted_by(setback => setback.rank())
}

fn loss_of(before: Outcome, after: Outcome, at: Size) -> Loss? {
  if before.solution.journeys[at].is_stranded() { return none }
  if after.solution.journeys[at].is_stranded() { return :route }
  extra = after.journey_total(at).minus(before.journey_total(at))
  if extra.sign() == :positive { :minutes(extra.value) } else { none }
}

// The least comes first.
fn Setback.rank(self) -> (Int, Int, F64) {
  match @loss {
    :route => (0, -@trips, 0)
    :minutes(extra) => (1, 0, -as_shown(extra))
  }
}

// `round_to` won't do, since near a half it may round the other way from the printed digits.
fn as_shown(minutes: F64) -> F64 {
  minutes.to_fixed(shown_places).to_float() else panic("every time is finite")
}
