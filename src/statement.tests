fn mistake_in(line: Str) -> Text {
  _ = parse(line) catch mistake { return mistake.message }
  "no mistake"
}

test "each kind of line is read" {
  expect parse(`road "High St"	Mill <-> "St John's" capacity 900 minutes 2.5  # busy`)
    == :road(Road {
      name: "High St",
      from: "Mill",
      to: "St John's",
      is_two_way: true,
      settings: Settings { minutes: 2.5, capacity: 900 },
    })

  expect parse("change A from B delay 3 power 2")
    == :change(Stretch { road: "A", from: "B" }, Settings { delay: 3, power: 2 })
  expect parse("change A minutes 0") == :change(Stretch { road: "A" }, Settings { minutes: 0 })
  expect parse("close A") == :close(Stretch { road: "A" })
  expect parse("open A from B") == :open(Stretch { road: "A", from: "B" })
  expect parse("ban A onto B at C") == :ban(Turn { road: "A", onto: "B", at: "C" })
  expect parse("allow A onto B at C") == :allow(Turn { road: "A", onto: "B", at: "C" })
  expect parse("ban through at C") == :through("C", true)
  expect parse("allow through at C") == :through("C", false)
  expect parse("ban u-turns at C") == :u_turns("C", true)
  expect parse("allow u-turns") == :u_turns(none, false)
  expect parse("junction C minutes 0.5 capacity 1800 delay 2 power 3")
    == :junction("C", Settings { minutes: 0.5, capacity: 1800, delay: 2, power: 3 })
  expect parse("trips Café -> Gate#2 9007199254740993")
    == :trips("Café", "Gate#2", 9007199254740993)
  expect parse(each("", "  ", ` # a "comment`)) is none
}

test "a road may be named like a kind of ban" {
  name = each("through", "u-turns", "at")
  expect parse("ban {name} onto {name} at C") == :ban(Turn { road: name, onto: name, at: "C" })
}

test "a line of the wrong form says what was expected" {
  expect mistake_in("raod A")
    == `"raod" isn't one of: road, change, close, open, ban, allow, trips, junction`
  expect mistake_in("road A B to C").starts_with("expected road NAME")
  expect mistake_in("change A from B").starts_with("expected change ROAD")
  expect mistake_in("close High St") == "expected close ROAD [from PLACE]"
  expect mistake_in("ban A onto B")
    == "expected ban ROAD onto ROAD at PLACE, ban through at PLACE, or ban u-turns [at PLACE]"
  expect mistake_in("trips A <-> B 5") == "expected trips PLACE -> PLACE COUNT"
  expect mistake_in("junction") == "expected junction PLACE minutes NUMBER capacity NUMBER"
  expect mistake_in("change A lanes 2") == `expected minutes, capacity, delay or power, not "lanes"`
  expect mistake_in("change A delay 1 delay 2") == "delay is given twice"
  expect mistake_in(`close "High St`) == "a quote isn't closed"
  expect mistake_in(`close ""`) == "a name is blank"
  expect mistake_in("close A\u{1b}[2J") == "a word has a control character in it"
}

test "a setting outside its range is refused" {
  expect mistake_in("change A minutes " + each("-1", "1000001", "nan", "inf", "soon", ""))
    == "minutes must be a number from 0 to 1000000"
  expect mistake_in("change A capacity 0") == "capacity must be a number from 1 to 1000000000"
  expect mistake_in("junction A capacity 0") == "capacity must be a number from 1 to 1000000000"
  expect mistake_in("change A power 2.5") == "power must be a whole number from 1 to 10"
}

test "trips are whole numbers" {
  count = each("-1", "2.5", "1,000", "9223372036854775808")
  expect mistake_in("trips A -> B {count}").starts_with("trips must be a whole number")
}

test "no line causes a panic" (keyword: Keyword, words: List<Text>) {
  _ = mistake_in("{keyword.name} {words.join(" ")}")
}
