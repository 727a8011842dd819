import random
import ./planted
import ./samples { braess, shortcut }
import ./solver { Limits }

fn setbacks_of(text: Str, proposal: Str, limits: Limits = Limits {}) -> List<Setback> {
  scenarios = samples.study_of(text, proposal, limits).scenarios
  find_all(scenarios[0].selfish, scenarios[1].selfish)
}

// Journey n has these trips, and has road Rn to itself, which takes no time.
fn order_of(trips: [Int], proposal: Str) -> List<Int> {
  var text = ""
  for at, count in trips {
    text.add("road R{at} A -> P{at} minutes 0 capacity 1 delay 0\ntrips A -> P{at} {count}\n")
  }

  setbacks_of(text, proposal).map(setback => Int(setback.journey))
}

test "lost routes come first, by their exact trips, and ties keep their order" {
  expect order_of(
    [1 << 60, 1, 1 << 53, (1 << 53) + 1, 1],
    "change R0 minutes 9\nclose R1\nclose R2\nclose R3\nclose R4",
  ) == [3, 2, 1, 4, 0]
}

test "slower journeys tie just when their extra minutes print alike" {
  (first, second, order) = each(
    (1.001, 1.004, [0, 1]),
    (0.996, 1.004, [0, 1]),
    (1.004, 1.006, [1, 0]),
    (2.67, 2.675, [0, 1]),  // That float is a hair under, and prints as 2.67.
    (2.675, 2.68, [1, 0]),
    (999.0, 1000.0, [1, 0]),
    (0.001, 0.002, [0, 1]),
  )
  expect order_of([1, 1], "change R0 minutes {first}\nchange R1 minutes {second}") == order
}

test "a journey that has no route today is never listed" {
  proposal = each("", "road Lane Farm -> Work minutes 100 capacity 100")
  expect setbacks_of(braess + "trips Farm -> Work 1", proposal) == []
}

test "a rise is listed only if it's larger than the error" {
  expect setbacks_of(braess, each("", "change NorthRing minutes 45.00001")) == []
  expect setbacks_of(braess, shortcut, Limits { max_rounds: 0 }) == []
  expect setbacks_of(braess, "change NorthRing minutes 45.001") is [only]
    and only.loss is :minutes(extra)
    and extra.is_near(2, 0.001)
}

test "a journey that only looks slower because the solver stopped early isn't listed" {
  // At first everyone crowds onto the lane. Once they've settled, it saves them all time.
  text = "road Main A -> B minutes 10 capacity 100\ntrips A -> B 100"
  lane = "road Lane A -> B minutes 9 capacity 10"
  expect setbacks_of(text, lane, Limits { max_rounds: each(0, 1, 500) }) == []
}

test "a lost route is listed however early the solver stops" {
  expect setbacks_of(braess, "close NorthBridge\nclose SouthRing", Limits { max_rounds: 0 })
    == [Setback { journey: 0, trips: 4000, loss: :route }]
}

test "the error of a busy town's total doesn't hide a small journey's loss" {
  text = samples.braess_with(4_000_000)
    + "road Lane Farm -> Work minutes 5 capacity 1 delay 0\ntrips Farm -> Work 1"
  expect setbacks_of(text, "change Lane minutes 6")
    == [Setback { journey: 1, trips: 1, loss: :minutes(1) }]
}

test "no journey is worse in the same town, wherever each solution stops" (
  seed: u32,
  scale: samples.Scale,
) {
  var rng = random.new(seed)
  exact = planted.new(edit rng, scale, :selfish)
  outcomes = [0, 1, 3, 500].map(
    max_rounds => outcome.of(exact.network, exact.demands, :selfish, Limits { max_rounds })
  )
  for before in outcomes {
    for after in outcomes { expect find_all(before, after) == [] }
  }
}
