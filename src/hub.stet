// Chooses which end of each journey to search from. One search serves all the journeys that start
// at a place, or all those that end there, so the choice decides how many searches a round takes.
// The top of spokes.stet says how hubs are used.
import ./network { End, PlaceId }
import ./town { Demand }

pub data Hub { end: End, place: PlaceId }

pub fn Hub.new(demand: Demand, end: End) -> Hub {
  Hub { end, place: if end == :origin { demand.from } else { demand.to } }
}

pub spec fn Hub.serves(self, demand: Demand) -> Bool {
  match @end {
    :origin => @place == demand.from
    :destination => @place == demand.to
  }
}

// A round's work is its searches times the network's links. This much takes too little time to be
// worth saving.
const negligible_work = 1000

// Returns a hub for each demand.
pub fn choose(demands: [Demand], link_count: Size) -> List<Hub> {
  claim result.size == demands.size and every at, hub in result { hub.serves(demands[at]) }

  origins = demands.map(demand => Hub.new(demand, :origin))
  destinations = demands.map(demand => Hub.new(demand, :destination))
  mixed = busier_ends(demands)
  other = if searches(mixed) < searches(destinations) { mixed } else { destinations }

  // Searching backward takes a second network, and picks differently among equally quick routes. So
  // it has to save most of the searches, and some real work.
  saved_searches = searches(origins) - searches(other)
  saved_work = saved_searches * link_count
  if saved_searches > searches(other) and saved_work > negligible_work { other } else { origins }
}

// This suits a town whose trips go both into its centers and out of them.
fn busier_ends(demands: [Demand]) -> List<Hub> {
  var journeys = Map<Hub, Int>()
  for demand in demands {
    for end in End.all { journeys.increment(Hub.new(demand, end)) }
  }

  demands.map(demand => {
    (origin, destination) = (Hub.new(demand, :origin), Hub.new(demand, :destination))
    if journeys[destination] > journeys[origin] { destination } else { origin }
  })
}

fn searches(hubs: [Hub]) -> Size { Set.of(hubs).size }
