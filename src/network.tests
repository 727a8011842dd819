test "a turn that's banned twice is allowed again in one step" {
  var network = Network.new()
  a = network.add_place("A")
  b = network.add_place("B")
  there = network.add_link("High", a, b, Curve { minutes: 1, capacity: 1 })
  back = network.add_link("High", b, a, Curve { minutes: 1, capacity: 1 })
  expect network.places[a].exits == [there] and network.places[b].exits == [back]

  network.ban_turn(there, back)
  network.ban_turn(there, back)
  expect network.links[there].banned_next == [back] and network.links[back].banned_next.is_empty()

  network.allow_turn(there, back)
  expect network.links[there].banned_next.is_empty()
}
