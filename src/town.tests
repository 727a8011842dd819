import random

const streets = """
  road High Mill <-> Market minutes 4 capacity 900
  road Low Market -> Quay minutes 2 capacity 300 delay 5 power 2

  """

fn mistake_in(lines: Str) -> Text {
  _ = parse(streets + lines) catch bad { return "{bad.number}: {bad.message}" }
  "no mistake"
}

test "a two-way road has a link for each direction" {
  network = parse(streets).network
  expect network.places.map(place => place.name) == ["Mill", "Market", "Quay"]
  expect network.links.map(link => (link.road, link.from, link.to))
    == [("High", 0, 1), ("High", 1, 0), ("Low", 1, 2)]
  expect network.links[1].curve == Curve { minutes: 4, capacity: 900 }
  expect network.links[2].curve == Curve { minutes: 2, capacity: 300, delay: 5, power: 2 }
}

test "a whole road or one direction is closed and opened" {
  (lines, open) = each(
    ("close High", [false, false, true]),
    ("close High from Market", [true, false, true]),
    ("close High\nopen High from Market", [false, true, true]),
  )
  expect parse(streets + lines).network.links.map(link => link.is_open) == open[..]
}

test "a change keeps the settings that it doesn't name" {
  links = parse(streets + "change Low capacity 600\nchange High from Mill minutes 8").network.links
  expect links[2].curve == Curve { minutes: 2, capacity: 600, delay: 5, power: 2 }
  expect links[0].curve.delay_at_capacity() == 1.2 and links[1].curve.minutes == 4
}

test "a ban covers one turn, which may be a U-turn" {
  bans = "ban High onto Low at Market\nban High onto High at Mill\n"
  expect parse(streets + bans).network.links.map(link => link.banned_next) == [[2], [0], []]
  expect parse(streets + bans + "allow High onto Low at Market").network.links[0].banned_next == []
}

test "the last line that covers a U-turn decides, for earlier and later roads" {
  (lines, banned) = each(
    ("ban u-turns", "High at Market, High at Mill, New at Farm, New at Mill"),
    ("ban u-turns at Mill", "High at Mill, New at Mill"),
    ("ban u-turns\nallow u-turns at Mill", "High at Market, New at Farm"),
    ("ban u-turns at Mill\nallow u-turns", ""),
    ("ban u-turns at Mill\nallow High onto High at Mill", "New at Mill"),
    ("ban High onto High at Mill\nallow u-turns at Mill", ""),
    ("ban High onto Low at Market\nallow u-turns", "Low at Market"),
  )
  network = parse(streets + lines).network_with("road New Mill <-> Farm minutes 1 capacity 1")
  onto = network.links.flat_map(link => link.banned_next.map(next => network.links[next]))
  expect onto.map(link => "{link.road} at {network.places[link.from].name}").join(", ") == banned
}

test "trips between the same places add up, and none is too remote to count" {
  town = parse(streets + "trips Mill -> Quay 5\ntrips Farm -> Mill 2\ntrips Mill -> Quay 7")
  expect town.demands()
    == [Demand { from: 0, to: 2, trips: 12 }, Demand { from: 3, to: 0, trips: 2 }]
  expect town.total_trips == 14
  expect parse("trips A -> B 0").demands().is_empty()
}

test "a file from Windows is read" {
  expect parse("\u{feff}trips A -> B 1\r\n\r\ntrips A -> B 2\r\n").total_trips == 3
}

// All that Unicode counts as the end of a line, and so may look like one in an editor.
const line_ends: List<Text> = [
  "\n",
  "\r\n",
  "\r",
  "\u{b}",
  "\u{c}",
  "\u{85}",
  "\u{2028}",
  "\u{2029}",
]

test "however its lines end, a file is read in full or refused" (seed: u32) {
  var rng = random.new(seed), text = "", plain = ""
  ends: List<Text> = ["\n", line_ends[rng.below(line_ends.size)]]
  for line in streets.lines() + ["", "close Low", "", "trips Mill -> Quay 5"] {
    comment = if rng.chance(0.5) { " # counted in May" } else { "" }
    text.add("{line}{comment}{ends[rng.below(2)]}")
    plain.add("{line}\n")
  }

  town = parse(text) catch _ {
    expect not ends[1].ends_with("\n")
    return
  }

  expected = parse(plain)
  expect town.network.links == expected.network.links and town.demands() == expected.demands()
}

test "a line that doesn't fit the town is refused, with its number" {
  expect mistake_in("\nclose Hihg") == `4: there's no road "Hihg" before this line`
  expect mistake_in("close Low from Quay") == `3: "Low" doesn't lead from "Quay"`
  expect mistake_in("ban Low onto High at Market") == `3: "Low" doesn't lead to "Market"`
  expect mistake_in("ban High onto Low at Nowhere") == `3: "High" doesn't lead to "Nowhere"`
  expect mistake_in("road Low A -> B minutes 1 capacity 1") == `3: there's already a road "Low"`
  expect mistake_in("road Ring A -> A minutes 1 capacity 1")
    == "3: a road has to join two different places"
  expect mistake_in("road New A -> B minutes 1") == "3: a road needs both minutes and capacity"
  expect mistake_in("junction Mill minutes 1 capacity 1\njunction Mill capacity 2")
    == "4: a junction needs both minutes and capacity"
  expect mistake_in("trips A -> B 9223372036854775807\ntrips B -> A 1")
    == "4: the trips add up to more than 9223372036854775807"
}

test "a line about a place needs an earlier road that touches it, open or closed" {
  line = each(
    "ban through at Farm",
    "allow through at Farm",
    "ban u-turns at Farm",
    "allow u-turns at Farm",
    "junction Farm minutes 1 capacity 1",
  )
  lane = "road Lane {each("Quay -> Farm", "Farm -> Quay")} minutes 1 capacity 1"
  earlier = each("", "trips Mill -> Farm 5")
  expect mistake_in("{earlier}\n{line}\n{lane}") == `4: no road touches "Farm" before this line`
  expect mistake_in("{lane}\nclose Lane\n{line}") == "no mistake"
}

test "a proposal changes the town's roads, and keeps their ids and its bans" {
  today = parse(streets + "ban High onto Low at Market")
  links = today.network_with("road New Quay -> Farm minutes 1 capacity 9\nclose Low").links
  expect links.map(link => (link.road, link.is_open))
    == [("High", true), ("High", true), ("Low", false), ("New", true)]
  expect links[0].banned_next == [2]
  expect today.network_with("\ntrips Mill -> Quay 1") fails BadLine { number: 2, .. }
}

test "a line that can't be read is refused, in a town or a proposal" {
  line = each("trips Mill -> Quay many", "close High St", "ban High onto Low")
  expect parse(streets + line) fails BadLine { number: 3, .. }
  expect parse(streets).network_with(line) fails BadLine { number: 1, .. }
}
