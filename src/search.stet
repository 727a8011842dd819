// The fastest routes from one place, the root, to all the others. To find the routes into a place,
// spokes.stet searches from it in the network's mirror image.
//
// This is Dijkstra's search over links and not places, since a banned turn makes the way onward
// depend on the way in. The fastest route may even pass a junction twice. A link costs the same
// whichever link it's entered from, and so does the junction before it. Only starting on it is
// cheaper, and that's tried first, so the first way that's found onto it is the fastest.
import ./network { LinkId, Network, PlaceId, onward_cost, route_cost }

part proofs/fastest, proofs/search

type Entry = unreached | first | after(LinkId)

// Reaching the far end of a link.
data Arrival { cost: F64, link: LinkId }

pub type Tree {
  pub readonly network: read Network,
  pub readonly root: PlaceId,
  entries: List<Entry>,      // for each link, how the fastest route gets onto it
  arrivals: List<Arrival?>,  // for each place, the earliest
}
  claim are_legal(@network, @root, @entries)
  claim are_real(@network, @entries, @arrivals)
  claim has_every_start(@network, @root, @entries)
  claim every link in 0..@entries.size {
    if is_reached(@entries, link) { is_followed(@network, @entries, @arrivals, link) }
  }

fn is_earlier(a: Arrival, b: Arrival) -> Bool { a.cost < b.cost }

// `costs` has the time that each site takes.
pub fn from(network: Network, costs: [F64], root: PlaceId) -> Tree {
  require costs.size == network.site_count(), every cost in costs { cost >= 0 }
  claim identical(result.network, network) and result.root == root
  claim result.is_fastest(costs)

  var entries = List.filled(network.links.size, Entry.unreached)
  var arrivals = List<Arrival?>.filled(network.places.size, none)
  var queue = Heap<Arrival>()
  for link in network.places[root].exits {
    if not network.links[link].is_open { continue }
    entries[link] = :first
    enqueue(edit queue, Arrival { cost: costs[link], link })
  }

  spec var times = costs[..network.links.size]  // when the far end of each link is reached
  spec var now = 0.0
  loop {
    invariant are_legal(network, root, entries)
    invariant has_every_start(network, root, entries)
    invariant every queued in queue.items() { is_reached(entries, queued.link) }

    // So once the queue is empty, every legal turn off every link that was reached has been taken.
    invariant every link in 0..entries.size {
      if is_reached(entries, link) {
        is_queued(queue.items(), link) or is_followed(network, entries, arrivals, link)
      }
    }

    // And no other way onto those links would have been faster.
    invariant is_timed(queue.items(), times, now)
    invariant is_in_order(network, costs, root, arrivals, times, now)
    invariant are_queued_or_prompt(network, costs, entries, arrivals, times, queue.items())

    arrival = dequeue(edit queue) else break

    // Time never runs backward, since this is the earliest arrival that's left.
    prove now <= arrival.cost and identical(arrival.cost, times[arrival.link])
    proof time_moves_on(network, costs, entries, times, now, arrival.cost)
    spec past_times = times
    spec past_entries = entries
    spec past_arrivals = arrivals
    spec now = arrival.cost
    spec times = times_from(now, network, costs, entries, times)

    place = network.links[arrival.link].to
    if arrivals[place] is none { arrivals[place] = arrival }
    take_turns(network, costs, arrival, edit entries, edit queue)

    // This link is now done, and those that were done before still are.
    prove is_followed(network, entries, arrivals, arrival.link)
    prove is_prompt(network, costs, arrivals, times, arrival.link)
    prove every link in 0..entries.size {
      if is_reached(past_entries, link) {
        is_reached(entries, link) and identical(times[link], past_times[link])
      }
    }

    prove every link in 0..entries.size {
      if is_reached(past_entries, link)
          and is_followed(network, past_entries, past_arrivals, link)
          and is_prompt(network, costs, past_arrivals, past_times, link) {
        is_followed(network, entries, arrivals, link)
          and is_prompt(network, costs, arrivals, times, link)
      }
    } by {
      stays_prompt(network, costs, past_entries, past_arrivals, past_times, times, link)
    }
  }

  tree = Tree { network, root, entries, arrivals }
  proof beats_every_route(tree, costs, times)
  tree
}

// No legal route gets to any place for less than `cost_to` says.
pub spec fn Tree.is_fastest(self, costs: [F64]) -> Bool {
  every place: PlaceId { @is_fastest_to(place, costs) }
}

pub spec fn Tree.is_fastest_to(self, place: PlaceId, costs: [F64]) -> Bool {
  every route: List<LinkId> {
    if @network.is_route(@root, place, route) {
      @cost_to(place) is some(least) and 0 <= least <= route_cost(@network, costs, route)
    }
  }
}

// Queues each link that can be reached for the first time by turning off this one.
fn take_turns(
  network: Network,
  costs: [F64],
  arrival: Arrival,
  edit entries: List<Entry>,
  edit queue: Heap<Arrival>,
) {
  proved require entries.size == network.links.size and network.is_open(arrival.link)
  proved require are_in_heap_order(queue.items())
    and arrival.cost >= 0
    and every cost in costs { cost >= 0 }
  claim are_in_heap_order(queue.items())
  claim are_old_or_follow(network, arrival, costs, old entries, old queue.items(), queue.items())
  claim has_spread(network, arrival.link, old entries, old queue.items(), entries, queue.items())
  claim every next in 0..entries.size {
    if network.may_turn(arrival.link, next) { is_reached(entries, next) }
  }

  place = network.links[arrival.link].to
  junction = network.junction_at(place)
  for next in network.places[place].exits {
    if entries[next] is not :unreached { continue }
    if not network.links[next].is_open or network.bans(arrival.link, next) { continue }
    entries[next] = :after(arrival.link)
    onward = if junction is some(site) { costs[site] + costs[next] } else { costs[next] }
    enqueue(edit queue, Arrival { cost: arrival.cost + onward, link: next })
  }
}

fn enqueue(edit queue: Heap<Arrival>, arrival: Arrival) {
  proved require are_in_heap_order(queue.items()) and arrival.cost >= 0
  claim are_in_heap_order(queue.items())
  claim every queued in queue.items() {
    identical(queued, arrival) or is_among(queued, old queue.items())
  }

  claim every link: LinkId {
    is_queued(queue.items(), link) == (link == arrival.link or is_queued(old queue.items(), link))
  }

  queue.push(arrival, is_earlier)
}

fn dequeue(edit queue: Heap<Arrival>) -> Arrival? {
  proved require are_in_heap_order(queue.items())
  claim are_in_heap_order(queue.items())
  claim if result is some(first) {
    is_among(first, old queue.items()) and every queued in queue.items() {
      is_among(queued, old queue.items()) and first.cost <= queued.cost
    }
  }

  claim every link: LinkId {
    is_queued(old queue.items(), link) == (result?.link == link or is_queued(queue.items(), link))
  }

  claim if result is none { queue.items().is_empty() }

  queue.pop(is_earlier)
}

// Returns none if there's no route.
pub fn Tree.cost_to(self, place: PlaceId) -> F64? {
  if place == @root { 0 } else { @arrivals[place]?.cost }
}

pub fn Tree.route_to(self, place: PlaceId) -> List<LinkId>? {
  // The route uses no closed road and no banned turn.
  claim if result is some(found) { @network.is_route(@root, place, found) }

  // There's no answer only if there's no such route.
  claim if result is none { @network.is_cut_off(@root, place) }

  if place == @root { return [] }
  arrival = @arrivals[place] else {
    prove every route: List<LinkId> { not @network.is_route(@root, place, route) } by {
      reaches_all_of(self, place, route, route.size - 1)
    }

    return none
  }

  var link = arrival.link, backward: List<LinkId> = [link]
  while @entries[link] is :after(previous) {
    invariant is_reached(@entries, link)
    invariant backward.size > 0
      and backward[0] == arrival.link
      and backward[backward.size - 1] == link
    invariant every i in 1..backward.size { @network.may_turn(backward[i], backward[i - 1]) }

    link = previous
    backward.push(link)
  }

  backward.reversed()
}
