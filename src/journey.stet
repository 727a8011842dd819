// How the trips from one place to another are divided among routes.
import ./network { LinkId, Network }
import ./search { Tree }
import ./town { Demand }
import ./traffic { Switch, Traffic }

// Routes hold whole shares of a journey's trips, so that no rounding can lose any.
pub const all_shares = 1 << 60
pub type Shares = Int where 0 <= it <= all_shares

pub data Route { links: List<LinkId>, shares: Shares }

pub type Journey { pub readonly demand: Demand, pub readonly routes: List<Route> }
  // If there's any route, every trip is on one.
  claim @routes.is_empty() or @routes.sum(route => route.shares) == all_shares

// Every route is legal, and there are none only if none is possible.
pub spec fn Journey.is_sound(self, network: Network) -> Bool {
  (every route in @routes { network.is_route(@demand.from, @demand.to, route.links) })
    and @routes.is_empty() == network.is_cut_off(@demand.from, @demand.to)
}

// Puts all the trips on the fastest route, if there is one.
pub fn Journey.new(demand: Demand, fastest: Tree) -> Journey {
  proved require fastest.origin == demand.from
  claim result.demand == demand and result.is_sound(fastest.network)

  links = fastest.route_to(demand.to) else return Journey { demand, routes: [] }
  Journey { demand, routes: [Route { links, shares: all_shares }] }
}

pub fn Journey.is_stranded(self) -> Bool { @routes.is_empty() }

pub fn Journey.trips_on(self, route: Route) -> F64 { F64(route.shares) * @trips_per_share() }

fn Journey.trips_per_share(self) -> F64 { F64(@demand.trips) / F64(all_shares) }

// Adds the fastest route, with no trips on it yet, if it beats all those that are known.
pub fn Journey.consider(edit self, fastest: Tree, traffic: Traffic) {
  proved require fastest.origin == @demand.from and @is_sound(fastest.network)
  claim @demand == old @demand and @is_sound(fastest.network)

  cost = fastest.cost_to(@demand.to) else return
  if @routes.any(route => traffic.cost_of(route.links) <= cost) { return }
  links = fastest.route_to(@demand.to) else panic("a place that has a cost has a route")
  @routes.push(Route { links, shares: 0 })
}

// Moves trips from each of the other routes toward the cheapest.
pub fn Journey.rebalance(edit self, edit traffic: Traffic, edit switch: Switch) {
  claim @has_only_routes_of(old self)

  if @routes.size < 2 { return }
  cheapest = @routes.find_min_by(route => traffic.cost_of(route.links)) else panic("there are two")
  for other in 0..@routes.size {
    if other == cheapest or @routes[other].shares == 0 { continue }
    switch.set(@routes[other].links, @routes[cheapest].links)
    trips = traffic.trips_to_switch(switch, @trips_on(@routes[other]))
    shares = @shares_for(trips, @routes[other])
    @routes[other].shares -= shares
    @routes[cheapest].shares += shares
    traffic.apply(switch, F64(shares) * @trips_per_share())
  }
}

// This rounds up, so that a route that's being abandoned does end up empty.
fn Journey.shares_for(self, trips: F64, route: Route) -> Shares {
  claim result <= route.shares

  if trips >= @trips_on(route) { return route.shares }
  (trips / @trips_per_share()).ceil().to_int_clamped(0, route.shares)
}

pub fn Journey.drop_unused_routes(edit self) {
  claim @has_only_routes_of(old self)

  @routes.retain(route => route.shares > 0)
}

pub spec fn Journey.has_only_routes_of(self, earlier: Journey) -> Bool {
  @demand == earlier.demand
    and @routes.is_empty() == earlier.routes.is_empty()
    and every route in @routes {
      any known in earlier.routes { known.links == route.links }
    }
}
