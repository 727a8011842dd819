// How the trips from one place to another are divided among routes.
import ./network { End, LinkId, Network, cost_from }
import ./spokes { Spokes }
import ./town { Demand }
import ./traffic { Switch, Traffic }

// Routes hold whole shares of a journey's trips, so that no rounding can lose any.
pub const all_shares = 1 << 60
pub type Shares = Int where 0 <= it <= all_shares

pub data Route {
  links: List<LinkId>,
  shares: Shares,
  past_shares: Shares,  // The route's trend is the change since it had these.
}

pub type Journey { pub readonly demand: Demand, pub readonly routes: List<Route> }
  // If there's any route, every trip is on one.
  claim @routes.is_empty() or @routes.sum(route => route.shares) == all_shares

// Every route is legal, and there are none only if none is possible.
pub spec fn Journey.is_sound(self, network: Network) -> Bool {
  (every route in @routes { network.is_route(@demand.from, @demand.to, route.links) })
    and @routes.is_empty() == network.is_cut_off(@demand.from, @demand.to)
}

// Nobody could save more than this share of their route's cost by taking any other legal route.
// All the routes' costs are added up from the same end.
pub spec fn Journey.is_within(self, share: F64, network: Network, costs: [F64]) -> Bool {
  @is_within_from(:origin, share, network, costs)
    or @is_within_from(:destination, share, network, costs)
}

pub spec fn Journey.is_within_from(
  self,
  end: End,
  share: F64,
  network: Network,
  costs: [F64],
) -> Bool {
  every route in @routes {
    every other: List<LinkId> {
      if network.is_route(@demand.from, @demand.to, other) {
        saves_at_most(
          share,
          cost_from(end, network, costs, route.links),
          cost_from(end, network, costs, other),
        )
      }
    }
  }
}

pub spec fn saves_at_most(share: F64, cost: F64, other_cost: F64) -> Bool {
  cost <= other_cost
    or (cost - other_cost) / cost <= share
    or (cost < 1 and cost - other_cost < 1e-9)  // On so short a trip, this counts as no saving.
}

pub spec fn Journey.routes_in_use(self) -> [Route] { @routes.filter(route => route.shares > 0) }

// Puts all the trips on the fastest route, if there is one.
pub fn Journey.new(demand: Demand, fastest: Spokes) -> Journey {
  proved require fastest.hub.serves(demand)
  claim result.demand == demand and result.is_sound(fastest.network)
  claim result.routes == result.routes_in_use()

  links = fastest.route_for(demand) else return Journey { demand, routes: [] }
  Journey { demand, routes: [Route { links, shares: all_shares, past_shares: all_shares }] }
}

pub fn Journey.is_stranded(self) -> Bool { @routes.is_empty() }

pub fn Journey.trips_on(self, route: Route) -> F64 { F64(route.shares) * @trips_per_share() }

fn Journey.trips_per_share(self) -> F64 { F64(@demand.trips) / F64(all_shares) }

// Adds the fastest route, with no trips on it yet, if it beats all those that are known.
pub fn Journey.consider(edit self, fastest: Spokes, traffic: Traffic) {
  proved require fastest.hub.serves(@demand) and @is_sound(fastest.network)
  claim @demand == old @demand and @is_sound(fastest.network)
  claim @routes_in_use() == (old self).routes_in_use()

  cost = fastest.cost_for(@demand) else return
  end = fastest.hub.end
  if @routes.any(route => traffic.cost_of(route.links, added_from: end) <= cost) { return }
  links = fastest.route_for(@demand) else panic("a place that has a cost has a route")
  @routes.push(Route { links, shares: 0, past_shares: 0 })
}

// Up to this many routes, it's quickest to let only the cheapest gain trips in each sweep. But a
// journey across a grid of streets may need hundreds, and most would wait too long for their turn.
const few_routes = 12

// Moves trips from each of the other routes toward the cheapest. Where there are many, that one
// also passes trips on to any that it has become slower than.
pub fn Journey.rebalance(edit self, edit traffic: Traffic, edit switch: Switch) {
  claim @has_only_routes_of(old self)

  if @routes.size < 2 { return }
  cheapest = @routes.find_min_by(route => traffic.cost_of(route.links)) else panic("there are two")
  for other in 0..@routes.size {
    if other == cheapest { continue }
    @shift(other, cheapest, edit traffic, edit switch)
    if @routes.size > few_routes { @shift(cheapest, other, edit traffic, edit switch) }
  }
}

// Moves trips from one route to another, if that one is cheaper, until they cost about the same.
fn Journey.shift(edit self, from: Size, to: Size, edit traffic: Traffic, edit switch: Switch) {
  claim @has_only_routes_of(old self)

  if @routes[from].shares == 0 { return }
  switch.set(traffic, @routes[from].links, @routes[to].links)
  trips = traffic.trips_to_switch(switch, @trips_on(@routes[from]))
  shares = @shares_for(trips, @routes[from])
  @routes[from].shares -= shares
  @routes[to].shares += shares
  traffic.apply(switch, F64(shares) * @trips_per_share())
}

// This rounds up, so that a route that's being abandoned does end up empty.
fn Journey.shares_for(self, trips: F64, route: Route) -> Shares {
  claim result <= route.shares

  if trips >= @trips_on(route) { return route.shares }
  (trips / @trips_per_share()).ceil().to_int_clamped(0, route.shares)
}

// Returns each route's shares if its trend went on for `factor` times as long again, or for as long
// as there are trips to move. The busiest route makes up the difference.
fn Journey.shares_after_trend(self, factor: F64) -> List<Shares> {
  claim result.size == @routes.size and result.sum() == @routes.sum(route => route.shares)

  var shares = @routes.map(route => route.shares)
  busiest = @routes.find_max_by(route => route.shares) else return shares
  for at, route in @routes {
    if at == busiest { continue }
    trend = F64(route.shares - route.past_shares)
    gain = (factor * trend).to_int_clamped(-shares[at], shares[busiest])
    shares[at] += gain
    shares[busiest] -= gain
  }

  shares
}

// Adds to `changes` the trips that each site would gain from `follow_trend`.
pub fn Journey.preview_trend(self, traffic: Traffic, factor: F64, edit changes: [F64]) {
  if @routes.size < 2 { return }
  for at, shares in @shares_after_trend(factor) {
    route = @routes[at]
    if shares == route.shares { continue }
    trips = F64(shares - route.shares) * @trips_per_share()
    traffic.each_site(route.links, site => { changes[site] += trips })
  }
}

// This step counts toward the next trend, so steps in a steady direction gather speed.
pub fn Journey.follow_trend(edit self, factor: F64) {
  claim @has_only_routes_of(old self)

  if @routes.size < 2 { return }
  shares = @shares_after_trend(factor)
  for at, edit route in @routes {
    route.past_shares = route.shares
    route.shares = shares[at]
  }
}

pub fn Journey.drop_unused_routes(edit self) {
  claim @has_only_routes_of(old self)
  claim @routes == (old self).routes_in_use() and @routes == @routes_in_use()

  @routes.retain(route => route.shares > 0)
}

pub spec fn Journey.has_only_routes_of(self, earlier: Journey) -> Bool {
  @demand == earlier.demand
    and @routes.is_empty() == earlier.routes.is_empty()
    and every route in @routes {
      any known in earlier.routes { known.links == route.links }
    }
}
