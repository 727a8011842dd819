// A town: its network and the trips that people make, built up a line at a time.
import ./curve { Curve }
import ./meaning { Way, way_of }
import ./network { Link, LinkId, Network, PlaceId }
import ./statement { Mistake, Road, Settings, Statement, Stretch, Trips, Turn }

// All the trips from one place to another.
pub data Demand { from: PlaceId, to: PlaceId, trips: Trips }

// What the `u-turns` lines so far say about a road that's built next.
data UTurnBans {
  places: Map<Text, Bool> = Map(),  // from the lines since the last that covered every place
  elsewhere: Bool = false,
}

fn UTurnBans.cover(self, place: Text) -> Bool { @places.get(place) else @elsewhere }

fn UTurnBans.set(edit self, at: Text?, is_banned: Bool) {
  if at is some(place) {
    @places[place] = is_banned
  } else {
    self = UTurnBans { elsewhere: is_banned }
  }
}

pub type Town {
  pub readonly network: Network = Network.new(),
  pub readonly total_trips: Trips = 0,
  trips: Map<(PlaceId, PlaceId), Trips> = Map(),
  places: Map<Text, PlaceId> = Map(),
  roads: Map<Text, List<LinkId>> = Map(),
  road_ends: Set<PlaceId> = Set(),
  u_turn_bans: UTurnBans = UTurnBans {},
  pub readonly lines: ProofOnly<List<Statement>> = proof_only([]),  // all that it was built from
}
  claim @total_trips == @trips.values().sum()
  claim every pair, count in @trips {
    pair.0 < @network.places.size and pair.1 < @network.places.size and count > 0
  }

  claim every place, _ in @network.through_bans { place < @network.places.size }
  claim every place, _ in @network.junctions { place < @network.places.size }

  // A name finds the one place that has it, or all the links of the road that has it.
  claim every name, id in @places { @network.is_named(id, name) }
  claim every id, place in @network.places { @places.get(place.name) == id }
  claim every name, ids in @roads {
    every id in ids { id < @network.links.size and @network.links[id].road == name }
  }
  claim every id, link in @network.links { @roads.get(link.road) is some(ids) and ids.has(id) }

  // A road leads to a place in only one way, and from it in only one.
  claim every id, link in @network.links {
    every other_id, other in @network.links {
      if other.road == link.road and other_id != id {
        other.from != link.from and other.to != link.to
      }
    }
  }

pub data BadLine { number: Int, message: Text }

pub fn parse(text: Str) -> Town {
  // The town has just the roads, closures, bans, junctions and trips that the text's lines give it.
  claim if succeeds {
    identical(result.lines, meaning.statements(lines_of(text))) and result.is_as_described()
  }

  var town = Town {}
  town.apply_all(text, is_proposal: false)
  town
}

// Returns the network as it would be after a proposal's changes.
pub fn Town.network_with(self, proposal: Str) -> Network {
  proved require @is_as_described()
  claim if succeeds {
    meaning.describe(@lines + meaning.statements(lines_of(proposal)), result)
  }

  // The town's trips are between the same places in it.
  claim if succeeds { result.has_places_of(@network) }

  // Each of the town's links keeps its id, which is how the two networks are compared.
  claim if succeeds { result.has_links_of(@network) }

  var proposed = copy self
  proposed.apply_all(proposal, is_proposal: true)
  proposed.network
}

pub spec fn Town.is_as_described(self) -> Bool { @is_described_by(@lines) }

spec fn Town.is_described_by(self, lines: [Statement]) -> Bool {
  meaning.describe(lines, @network)
    and @names_only_its_roads(lines)
    and @names_only_its_places(lines)
    and @has_u_turn_bans_of(lines)
    and @has_trips_of(lines)
}

spec fn Town.has_trips_of(self, lines: [Statement]) -> Bool {
  every from: Text {
    every to: Text {
      @trips_between(from, to) == meaning.trips_between(lines, from, to)
    }
  }
}

spec fn Town.trips_between(self, from: Text, to: Text) -> Int {
  (some(start), some(end)) = (@places.get(from), @places.get(to)) else return 0
  @trips.get((start, end)) else 0
}

// So a new road starts out open, and with no bans but those of the `u-turns` lines.
spec fn Town.names_only_its_roads(self, lines: [Statement]) -> Bool {
  (every way: Way {
    if meaning.is_closed(lines, way) { @roads.has(way.road) }
  })
    and every way: Way {
      every next: Way {
        if not (@roads.has(way.road) and @roads.has(next.road)) {
          meaning.is_banned(lines, way, next)
            == (meaning.is_u_turn(way, next) and meaning.are_u_turns_banned(lines, way.to))
        }
      }
    }
}

// So a new place starts out free, and open to through traffic.
spec fn Town.names_only_its_places(self, lines: [Statement]) -> Bool {
  every name: Text {
    if not @places.has(name) {
      not meaning.is_through_banned(lines, name) and meaning.junction_settings(lines, name) is none
    }
  }
}

spec fn Town.has_u_turn_bans_of(self, lines: [Statement]) -> Bool {
  every place: Text {
    @u_turn_bans.cover(place) == meaning.are_u_turns_banned(lines, place)
  }
}

fn lines_of(text: Str) -> List<Str> { text.trim_prefix("\u{feff}").lines() }

fn Town.apply_all(edit self, text: Str, is_proposal: Bool) {
  proved require @is_as_described()
  claim if succeeds {
    identical(@lines, old @lines + meaning.statements(lines_of(text))) and @is_as_described()
  }

  claim @network.has_places_of(old @network)
  claim @network.has_links_of(old @network)

  // A line that can't be read is never passed over.
  claim if succeeds {
    every line in lines_of(text) { statement.parse(line) returns _ }
  }

  lines = lines_of(text)
  for index, line in lines {
    // Just the earlier lines have been applied.
    invariant identical(@lines, old @lines + meaning.statements(lines[..index]))

    // The town so far is what they describe.
    invariant @is_as_described()

    {
      parsed = statement.parse(line) else continue
      if is_proposal and parsed is :trips(..) {
        fail Mistake { message: "a proposal can't add trips, since it's judged on the same ones" }
      }

      @apply(parsed)
    } catch mistake {
      fail BadLine { number: index + 1, message: mistake.message }
    }
  }
}

// Returns each pair of places that has any trips, with those from the same place together.
pub fn Town.demands(self) -> List<Demand> {
  claim result.sum(demand => demand.trips) == @total_trips

  // Each has the exact count that the town's lines give for those two places, and no pair is left
  // out or listed twice.
  claim if @is_as_described() {
    every demand in result {
      demand.trips > 0
        and demand.from < @network.places.size
        and demand.to < @network.places.size
        and demand.trips == meaning.trips_between(
          @lines,
          @network.name_of(demand.from),
          @network.name_of(demand.to),
        )
    }
  }

  claim if @is_as_described() {
    every from: Text {
      every to: Text {
        meaning.trips_between(@lines, from, to) == 0 or any demand in result {
          @network.is_named(demand.from, from) and @network.is_named(demand.to, to)
        }
      }
    }
  }

  claim every at, demand in result {
    every other in result[..at] { (other.from, other.to) != (demand.from, demand.to) }
  }

  @trips.map(((from, to), trips) => Demand { from, to, trips }).sorted_by(demand => demand.from)
}

fn Town.apply(edit self, line: Statement) {
  proved require @is_as_described()
  claim if succeeds { identical(@lines, old @lines + [line]) }
  claim if succeeds { @is_as_described() }
  claim @network.has_places_of(old @network)
  claim @network.has_links_of(old @network)

  match line {
    :road(road) => @add_road(road)
    :change(stretch, settings) => @change(stretch, settings)
    :close(stretch) => @set_open(stretch, false)
    :open(stretch) => @set_open(stretch, true)
    :ban(turn) => @set_turn(turn, is_banned: true)
    :allow(turn) => @set_turn(turn, is_banned: false)
    :through(at, is_banned) => @set_through(at, is_banned)
    :u_turns(at, is_banned) => @set_u_turns(at, is_banned)
    :junction(at, settings) => @set_junction(at, settings)
    :trips(from, to, count) => @add_trips(from, to, count)
  }

  @lines = proof_only(@lines + [line])
}

fn Town.change(edit self, stretch: Stretch, settings: Settings) {
  proved require @is_as_described()
  claim if succeeds { @is_described_by(@lines + [:change(stretch, settings)]) }

  for link in @links_of(stretch) {
    @network.set_curve(link, changed(@network.links[link].curve, settings))
  }
}

fn Town.set_open(edit self, stretch: Stretch, is_open: Bool) {
  proved require @is_as_described()
  claim if succeeds {
    @is_described_by(@lines + [if is_open { :open(stretch) } else { :close(stretch) }])
  }

  claim @network.places == old @network.places and @network.links.size == old @network.links.size
  claim if succeeds {
    every id, link in old @network.links {
      is_named = meaning.is_in_stretch(way_of(old @network, link), stretch)
      identical(@network.links[id], if is_named { Link { ..link, is_open } } else { link })
    }
  }

  links = @links_of(stretch)
  for at, link in links {
    invariant every id, was in old @network.links {
      @network.links[id].is_open == if links[..at].has(id) { is_open } else { was.is_open }
    }

    @network.set_open(link, is_open)
  }
}

fn Town.set_turn(edit self, turn: Turn, is_banned: Bool) {
  proved require @is_as_described()

  spec lines = (old @lines) + [if is_banned { Statement.ban(turn) } else { :allow(turn) }]
  claim if succeeds { @is_described_by(lines) }

  (link, next) = @links_of_turn(turn)
  if is_banned { @network.ban_turn(link, next) } else { @network.allow_turn(link, next) }

  prove @differs_only_in_turns(old self)
  prove every id, entry in old @network.links {
    every exit_id, _ in old @network.links {
      @network.links[id].banned_next.has(exit_id)
        == if (id, exit_id) == (link, next) { is_banned } else { entry.banned_next.has(exit_id) }
    }
  }

  prove every id, entry in old @network.links {
    every exit_id, exit in old @network.links {
      @network.links[id].banned_next.has(exit_id)
        == meaning.is_banned(lines, way_of(old @network, entry), way_of(old @network, exit))
    }
  }

  prove every id, entry in @network.links {
    way_of(@network, entry) == way_of(old @network, (old @network.links)[id])
  }
}

fn Town.set_through(edit self, at: Text, is_banned: Bool) {
  proved require @is_as_described()
  claim if succeeds { @is_described_by(@lines + [:through(at, is_banned)]) }

  place = @road_end_named(at)
  edit bans = @network.through_bans
  if is_banned { bans[place] = :every_turn } else { _ = bans.swap_remove(place) }
}

fn Town.set_u_turns(edit self, at: Text?, is_banned: Bool) {
  proved require @is_as_described()
  claim if succeeds { @is_described_by(@lines + [:u_turns(at, is_banned)]) }

  @set_built_u_turns(at, is_banned)
  @u_turn_bans.set(at, is_banned)
}

fn Town.set_built_u_turns(edit self, at: Text?, is_banned: Bool) {
  claim @differs_only_in_turns(old self)
  claim if succeeds {
    every id, link in old @network.links {
      every next_id, next in old @network.links {
        is_covered = link.road == next.road
          and link.to == next.from
          and (at is none or at == (old @network).name_of(link.to))
        @network.links[id].banned_next.has(next_id)
          == if is_covered { is_banned } else { link.banned_next.has(next_id) }
      }
    }
  }

  exits = @exits_at(at)
  for done, back in exits {
    invariant @differs_only_in_turns(old self)
    invariant every id, link in old @network.links {
      every next_id, next in old @network.links {
        is_covered = link.road == next.road and link.to == next.from and exits[..done].has(next_id)
        @network.links[id].banned_next.has(next_id)
          == if is_covered { is_banned } else { link.banned_next.has(next_id) }
      }
    }

    @set_u_turn_onto(back, is_banned)
  }
}

// With no place, it returns the exits of them all.
fn Town.exits_at(self, at: Text?) -> List<LinkId> {
  claim if succeeds {
    every id, link in @network.links {
      result.has(id) == (at is none or at == @network.name_of(link.from))
    }
  }

  name = at else return List.filled_by(@network.links.size, id => LinkId(id))
  copy @network.places[@road_end_named(name)].exits
}

fn Town.set_u_turn_onto(edit self, back: LinkId, is_banned: Bool) {
  claim @differs_only_in_turns(old self)
  claim every id, link in old @network.links {
    every next_id, next in old @network.links {
      is_covered = link.road == next.road and link.to == next.from and next_id == back
      @network.links[id].banned_next.has(next_id)
        == if is_covered { is_banned } else { link.banned_next.has(next_id) }
    }
  }

  // A one-way road has no U-turns.
  exit = @network.links[back]
  entry = @roads[exit.road].first_where(id => @network.links[id].to == exit.from) else return
  if is_banned { @network.ban_turn(entry, back) } else { @network.allow_turn(entry, back) }
}

spec fn Town.differs_only_in_turns(self, earlier: Town) -> Bool {
  @network.places == earlier.network.places
    and @network.links.size == earlier.network.links.size
    and every id, link in earlier.network.links {
      identical(@network.links[id], Link { ..link, banned_next: @network.links[id].banned_next })
    }
}

fn Town.set_junction(edit self, at: Text, settings: Settings) {
  proved require @is_as_described()
  claim if succeeds { @is_described_by(@lines + [:junction(at, settings)]) }

  place = @road_end_named(at)
  @network.junctions[place] = new_curve(settings, "a junction")
}

fn new_curve(settings: Settings, subject: Str) -> Curve {
  (some(minutes), some(capacity)) = (settings.minutes, settings.capacity)
    else fail Mistake { message: "{subject} needs both minutes and capacity" }

  changed(Curve { minutes, capacity }, settings)
}

fn changed(curve: Curve, settings: Settings) -> Curve {
  Curve {
    minutes: settings.minutes else curve.minutes,
    capacity: settings.capacity else curve.capacity,
    delay: settings.delay else curve.delay,
    power: settings.power else curve.power,
  }
}

fn Town.add_road(edit self, road: Road) {
  proved require @is_as_described()
  claim if succeeds { @is_described_by(@lines + [:road(road)]) }

  if @roads.has(road.name) {
    fail Mistake { message: "there's already a road \"{road.name}\"" }
  }

  if road.from == road.to {
    fail Mistake { message: "a road has to join two different places" }
  }

  curve = new_curve(road.settings, "a road")
  from = @place_named(road.from)
  to = @place_named(road.to)
  @add_links(road, from, to, curve)
}

fn Town.add_links(edit self, road: Road, from: PlaceId, to: PlaceId, curve: Curve) {
  proved require @is_as_described() and not @roads.has(road.name) and from != to
  proved require @network.is_named(from, road.from) and @network.is_named(to, road.to)

  spec lines = (old @lines) + [:road(road)]
  claim @is_described_by(lines)

  there = @network.add_link(road.name, from, to, curve)
  var links: List<LinkId> = [there]
  if road.is_two_way {
    back = @network.add_link(road.name, to, from, curve)
    links.push(back)
    if @u_turn_bans.cover(road.to) { @network.ban_turn(there, back) }
    if @u_turn_bans.cover(road.from) { @network.ban_turn(back, there) }
  }

  @roads[road.name] = links
  @road_ends.extend([from, to])

  // These are parts of the claim. Without them as steps, its proof needs the longer search.
  prove meaning.has_roads_of(lines, @network)
  prove meaning.has_closures_of(lines, @network)
  prove meaning.has_bans_of(lines, @network)
}

// A place that no road reaches is no mistake, since a proposal may connect it.
fn Town.add_trips(edit self, from: Text, to: Text, count: Trips) {
  proved require @is_as_described()
  claim if succeeds { @is_described_by(@lines + [:trips(from, to, count)]) }

  if count == 0 { return }
  pair = (@place_named(from), @place_named(to))
  if count > Int.max_value() - @total_trips {
    fail Mistake { message: "the trips add up to more than {Int.max_value()}" }
  }

  @trips[pair] = (@trips.get(pair) else 0) + count
  @total_trips += count
}

// Adds the place if it's new.
fn Town.place_named(edit self, name: Str) -> PlaceId {
  claim @network.is_named(result, name)
  claim if (old self).is_as_described() { @is_as_described() }

  if @places.get(name) is some(known) { return known }
  place = @network.add_place(name)
  @places[name] = place
  place
}

fn Town.road_end_named(self, name: Str) -> PlaceId {
  if @places.get(name) is some(place) and @road_ends.has(place) { return place }
  fail Mistake { message: "no road touches \"{name}\" before this line" }
}

fn Town.road_named(self, name: Str) -> [LinkId] {
  @roads.get(name) else fail Mistake { message: "there's no road \"{name}\" before this line" }
}

fn Town.links_of(self, stretch: Stretch) -> List<LinkId> {
  claim if succeeds {
    every id, link in @network.links {
      result.has(id) == meaning.is_in_stretch(way_of(@network, link), stretch)
    }
  }

  if stretch.from is some(place) { return [@link_from(stretch.road, place)] }
  copy @road_named(stretch.road)
}

fn Town.link_from(self, road: Str, place: Str) -> LinkId {
  @road_named(road).first_where(link => @network.links[link].from == @places.get(place))
    else fail Mistake { message: "\"{road}\" doesn't lead from \"{place}\"" }
}

fn Town.link_to(self, road: Str, place: Str) -> LinkId {
  @road_named(road).first_where(link => @network.links[link].to == @places.get(place))
    else fail Mistake { message: "\"{road}\" doesn't lead to \"{place}\"" }
}

fn Town.links_of_turn(self, turn: Turn) -> (LinkId, LinkId) {
  claim if succeeds {
    every id, link in @network.links {
      every next_id, next in @network.links {
        (result == (id, next_id))
          == meaning.is_turn(way_of(@network, link), way_of(@network, next), turn)
      }
    }
  }

  (@link_to(turn.road, turn.at), @link_from(turn.onto, turn.at))
}
