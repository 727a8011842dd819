// Finds every journey's fastest route, with few searches. Four types take part:
//
// 1. A `Hub` (hub.stet) is the end of a journey that it's searched from: its origin, or else its
//    destination. One search serves all the journeys that share a hub.
// 2. A `Plan` is made once for each solution. It has a hub for each demand, and the network's
//    mirror image if any hub is a destination. Every road and turn runs the other way in that.
// 3. A `Tree` (search.stet) has the fastest routes from one place, its root, and knows nothing of
//    hubs. An origin's tree is found in the network, and a destination's in the mirror image.
// 4. `Spokes` are a hub and its tree. They turn the mirror's routes back around, so every route
//    that they give leads from its journey's origin to its destination.
//
// In each round the solver calls `Plan.each_demand`, which gives it each demand's spokes.
import ./hub { Hub }
import ./network { LinkId, Network, PlaceId, backward_cost, cost_from, route_cost }
import ./search { Tree }
import ./town { Demand }

part proofs/spokes

// The searches that it takes to cover some demands.
pub type Plan {
  pub readonly network: read Network,
  pub readonly hubs: List<Hub>,    // for each demand
  pub readonly order: List<Size>,  // the demands' positions, with those that share a hub together
  mirror: Network?,                // if any hub is a destination
}
  claim every at: Size { @order.has(at) == (at < @hubs.size) }
  claim every step, at in @order { not @order[..step].has(at) }
  claim if @mirror is some(mirror) { mirror.mirrors(@network) }

pub fn Plan.new(network: Network, demands: [Demand]) -> Plan {
  claim identical(result.network, network) and result.serves(demands)

  hubs = hub.choose(demands, network.links.size)
  positions = List.filled_by(hubs.size, at => Size(at))
  order = positions.sorted_by(at => (Int(hubs[at].end), hubs[at].place))
  mirror = if hubs.any(chosen => chosen.end == :destination) { network.mirrored() } else { none }
  Plan { network, hubs, order, mirror }
}

pub spec fn Plan.serves(self, demands: [Demand]) -> Bool {
  @hubs.size == demands.size and every at, demand in demands { @hubs[at].serves(demand) }
}

// Visits each demand's position with the spokes of its hub, searching once for each hub. `costs`
// has the time that each site takes.
pub fn Plan.each_demand(self, costs: [F64], visit: fn(Size, Spokes)) {
  var done = 0
  while done < @order.size {
    fastest = @search(@order[done], costs)
    while done < @order.size and @hubs[@order[done]] == fastest.hub {
      visit(@order[done], fastest)
      done += 1
    }
  }
}

// Searches from the hub of the demand at this position.
fn Plan.search(self, at: Size, costs: [F64]) -> Spokes {
  claim identical(result.network, @network) and result.hub == @hubs[at]
  claim result.are_fastest(costs)

  start = @hubs[at]
  tree = match start.end {
    :origin => search.from(@network, costs, start.place)
    :destination => search.from(@mirror else panic("this hub needed it"), costs, start.place)
  }

  found = Spokes { network: proof_only(@network), hub: start, tree }
  prove every demand: Demand {
    if found.hub.serves(demand) { found.is_fastest_for(demand, costs) }
  } by {
    beats_every_route(found, demand, costs)
  }

  found
}

// The fastest routes of all the journeys that share a hub.
pub type Spokes { pub readonly network: ProofOnly<Network>, pub readonly hub: Hub, tree: Tree }
  claim @tree.root == @hub.place
  claim match @hub.end {
    :origin => identical(@tree.network, @network)
    :destination => @tree.network.mirrors(@network)
  }

// No legal route costs less than `cost_for` says.
pub spec fn Spokes.are_fastest(self, costs: [F64]) -> Bool {
  every demand: Demand {
    if @hub.serves(demand) { @is_fastest_for(demand, costs) }
  }
}

pub spec fn Spokes.is_fastest_for(self, demand: Demand, costs: [F64]) -> Bool {
  every route: List<LinkId> {
    if @network.is_route(demand.from, demand.to, route) {
      @cost_for(demand) is some(least) and 0 <= least <= cost_from(@hub.end, @network, costs, route)
    }
  }
}

// Returns none if there's no route.
pub fn Spokes.cost_for(self, demand: Demand) -> F64? {
  @tree.cost_to(if @hub.end == :origin { demand.to } else { demand.from })
}

pub fn Spokes.route_for(self, demand: Demand) -> List<LinkId>? {
  proved require @hub.serves(demand)

  // The route is legal, and there's no answer only if there's no legal route.
  claim if result is some(found) { @network.is_route(demand.from, demand.to, found) }
  claim if result is none { @network.is_cut_off(demand.from, demand.to) }

  if @hub.end == :origin { return @tree.route_to(demand.to) }
  backward = try @tree.route_to(demand.from)
  backward.reversed()
}
