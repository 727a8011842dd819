// Why no legal route is faster than the search says. `times` has, for each link that was reached,
// when the search gets to its far end, and `now` is the time of the latest arrival.
//
// Rounding does no harm, since adding a cost never makes a time earlier or swaps two times' order.
part of search

spec fn is_among(arrival: Arrival, queue: [Arrival]) -> Bool {
  any queued in queue { identical(queued, arrival) }
}

spec fn are_in_heap_order(queue: [Arrival]) -> Bool {
  is_heap(queue, is_earlier) and every queued in queue { queued.cost >= 0 }
}

// Each arrival in the queue is at its link's time, which is still to come.
spec fn is_timed(queue: [Arrival], times: [F64], now: F64) -> Bool {
  are_in_heap_order(queue) and every queued in queue {
    queued.link < times.size and identical(queued.cost, times[queued.link]) and now <= queued.cost
  }
}

// No link was entered, and no place was reached, later than now.
spec fn is_in_order(
  network: Network,
  costs: [F64],
  root: PlaceId,
  arrivals: [Arrival?],
  times: [F64],
  now: F64,
) -> Bool {
  now >= 0
    and starts_at_once(network, costs, root, times)
    and (every link, time in times { 0 <= time <= now + onward_cost(network, costs, link) })
    and every earliest in arrivals {
      if earliest is some(arrival) { 0 <= arrival.cost <= now }
    }
}

spec fn starts_at_once(network: Network, costs: [F64], root: PlaceId, times: [F64]) -> Bool {
  times.size == network.links.size
    and costs.size >= times.size
    and every id, link in network.links {
      if link.is_open and link.from == root { 0 <= times[id] <= costs[id] }
    }
}

// Coming by this link is no faster a way to its far end, or to the end of any link after it.
spec fn is_prompt(
  network: Network,
  costs: [F64],
  arrivals: [Arrival?],
  times: [F64],
  link: Int,
) -> Bool {
  times.size == network.links.size
    and costs.size >= times.size
    and network.is_open(link)
    and network.links[link].to < arrivals.size
    and arrivals[network.links[link].to] is some(earliest)
    and 0 <= earliest.cost <= times[link]
    and every next in 0..times.size {
      if network.may_turn(link, next) {
        0 <= times[next] <= times[link] + onward_cost(network, costs, next)
      }
    }
}

spec fn are_queued_or_prompt(
  network: Network,
  costs: [F64],
  entries: [Entry],
  arrivals: [Arrival?],
  times: [F64],
  queue: [Arrival],
) -> Bool {
  every link in 0..entries.size {
    if is_reached(entries, link) {
      is_queued(queue, link)
        or (is_followed(network, entries, arrivals, link)
          and is_prompt(network, costs, arrivals, times, link))
    }
  }
}

// Any link that's reached for the first time is entered now.
spec fn times_from(
  now: F64,
  network: Network,
  costs: [F64],
  entries: [Entry],
  times: [F64],
) -> [F64] {
  claim result.size == times.size
  claim every link, time in times {
    identical(
      result[link],
      if is_reached(entries, link) { time } else { now + onward_cost(network, costs, link) },
    )
  }

  range_list(0, times.size).map(link => {
    if is_reached(entries, link) { times[link] } else { now + onward_cost(network, costs, link) }
  })
}

// Whatever is new in the queue is for a link that's entered straight after this arrival.
spec fn are_old_or_follow(
  network: Network,
  arrival: Arrival,
  costs: [F64],
  old_entries: [Entry],
  old_queue: [Arrival],
  queue: [Arrival],
) -> Bool {
  every queued in queue {
    is_among(queued, old_queue)
      or (queued.link < network.links.size
        and not is_reached(old_entries, queued.link)
        and arrival.cost <= queued.cost
        and identical(queued.cost, arrival.cost + onward_cost(network, costs, queued.link)))
  }
}

proof fn time_moves_on(
  network: Network,
  costs: [F64],
  entries: [Entry],
  times: [F64],
  now: F64,
  later: F64,
) {
  require 0 <= now <= later
  require every link, time in times { 0 <= time <= now + onward_cost(network, costs, link) }

  spec later_times = times_from(later, network, costs, entries, times)
  claim every link in 0..times.size {
    0 <= later_times[link] <= later + onward_cost(network, costs, link)
  } by {
    adding_keeps_order(now, later, onward_cost(network, costs, link))
  }
}

proof fn stays_prompt(
  network: Network,
  costs: [F64],
  entries: [Entry],
  arrivals: [Arrival?],
  times: [F64],
  later_times: [F64],
  link: Int,
) {
  require later_times.size == times.size, entries.size == times.size
  require every other in 0..entries.size {
    if is_reached(entries, other) { identical(later_times[other], times[other]) }
  }

  require is_reached(entries, link), is_followed(network, entries, arrivals, link)
  require is_prompt(network, costs, arrivals, times, link)
  claim is_prompt(network, costs, arrivals, later_times, link)
}

spec fn is_finished(tree: Tree, costs: [F64], times: [F64]) -> Bool {
  starts_at_once(tree.network, costs, tree.root, times) and every link in 0..times.size {
    if is_reached(tree.entries, link) { is_prompt(tree.network, costs, tree.arrivals, times, link) }
  }
}

proof fn keeps_up_with(
  tree: Tree,
  costs: [F64],
  times: [F64],
  place: PlaceId,
  route: [LinkId],
  step: Int,
) {
  require is_finished(tree, costs, times)
  require tree.network.is_route(tree.root, place, route), 0 <= step < route.size
  claim 0 <= times[route[step]] <= route_cost(tree.network, costs, route[..step + 1])

  if step > 0 {
    keeps_up_with(tree, costs, times, place, route, step - 1)
    reaches_all_of(tree, place, route, step - 1)
    adding_keeps_order(
      times[route[step - 1]],
      route_cost(tree.network, costs, route[..step]),
      onward_cost(tree.network, costs, route[step]),
    )
  }
}

proof fn adding_keeps_order(early: F64, late: F64, cost: F64) {
  claim if 0 <= early <= late and early + cost >= 0 { early + cost <= late + cost }
}

proof fn beats_every_route(tree: Tree, costs: [F64], times: [F64]) {
  require is_finished(tree, costs, times), every cost in costs { cost >= 0 }
  claim tree.is_fastest(costs)

  prove every place: PlaceId { tree.is_fastest_to(place, costs) } by {
    prove every route: List<LinkId> {
      if tree.network.is_route(tree.root, place, route) {
        tree.cost_to(place) is some(least) and 0 <= least <= route_cost(tree.network, costs, route)
      }
    } by {
      if route.size > 0 {
        keeps_up_with(tree, costs, times, place, route, route.size - 1)
        reaches_all_of(tree, place, route, route.size - 1)
      }
    }
  }
}
