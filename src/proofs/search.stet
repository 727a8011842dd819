// Why the search finds only legal routes, and finds one wherever there is one.
part of search

spec fn is_reached(entries: [Entry], link: Int) -> Bool {
  0 <= link < entries.size and entries[link] is not :unreached
}

spec fn is_queued(queue: [Arrival], link: Int) -> Bool {
  any queued in queue { queued.link == link }
}

// Each link that was reached starts at the root, or is a legal turn from another that was.
spec fn are_legal(network: Network, root: PlaceId, entries: [Entry]) -> Bool {
  entries.size == network.links.size and every link, entry in entries {
    match entry {
      :unreached => true
      :first => network.is_open(link) and network.links[link].from == root
      :after(previous) => network.may_turn(previous, link) and is_reached(entries, previous)
    }
  }
}

// Each arrival is by a link that was reached, and that ends at that place.
spec fn are_real(network: Network, entries: [Entry], arrivals: [Arrival?]) -> Bool {
  every place, earliest in arrivals {
    if earliest is some(arrival) {
      is_reached(entries, arrival.link)
        and network.is_open(arrival.link)
        and network.links[arrival.link].to == place
    }
  }
}

spec fn has_every_start(network: Network, root: PlaceId, entries: [Entry]) -> Bool {
  every id, link in network.links {
    if link.is_open and link.from == root { is_reached(entries, id) }
  }
}

// The search has been to the end of this link, and has taken every legal turn there.
spec fn is_followed(network: Network, entries: [Entry], arrivals: [Arrival?], link: Int) -> Bool {
  network.is_open(link)
    and network.links[link].to < arrivals.size
    and arrivals[network.links[link].to] is not none
    and every next in 0..entries.size {
      if network.may_turn(link, next) { is_reached(entries, next) }
    }
}

// The only change is that some links were reached by a legal turn off `link`, and were queued.
spec fn has_spread(
  network: Network,
  link: LinkId,
  old_entries: [Entry],
  old_queue: [Arrival],
  entries: [Entry],
  queue: [Arrival],
) -> Bool {
  entries.size == old_entries.size
    and (every next in 0..entries.size {
      entries[next] == old_entries[next]
        or (entries[next] == :after(link)
          and network.may_turn(link, next)
          and is_queued(queue, next))
    })
    and (every next: LinkId {
      if is_queued(old_queue, next) { is_queued(queue, next) }
    })
    and (every next: LinkId {
      if is_queued(queue, next) { is_queued(old_queue, next) or is_reached(entries, next) }
    })
}

proof fn reaches_all_of(tree: Tree, place: PlaceId, route: [LinkId], step: Int) {
  claim if tree.network.is_route(tree.root, place, route) and 0 <= step < route.size {
    is_reached(tree.entries, route[step])
  }

  if step > 0 { reaches_all_of(tree, place, route, step - 1) }
}
