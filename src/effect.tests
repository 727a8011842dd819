import ./samples { braess, shortcut }
import ./solver { Limits }

fn effect_of(text: Str, proposal: Str, limits: Limits = Limits {}) -> Effect {
  samples.study_of(text, proposal, limits).effect else panic("a proposal is always judged")
}

test "Braess's shortcut is worse, and closing it or banning the turn is better" {
  expect effect_of(braess, shortcut).verdict() == :worse
  expect effect_of(braess, shortcut).change().value.is_near(60_000, 0.01)
  expect effect_of(
    braess + shortcut,
    each("close Shortcut", "ban NorthBridge onto Shortcut at North"),
  ).verdict() == :better
}

test "Braess's shortcut helps when traffic is light" {
  expect effect_of(braess.replace("Work 4000", "Work 1000"), shortcut).verdict() == :better
}

test "no change, a road that nobody uses and a tiny change are inconclusive" {
  proposal = each(
    "",
    "road Scenic Home -> Work minutes 500 capacity 100",
    "change NorthRing minutes 45.000001",
  )
  expect effect_of(braess, proposal).verdict() == :inconclusive
}

test "a real change is inconclusive when the solver stops too early to tell" {
  expect effect_of(braess, "change NorthRing minutes 44").verdict() == :better
  expect effect_of(braess, "change NorthRing minutes 44", Limits { max_rounds: 0 }).verdict()
    == :inconclusive
  expect effect_of(braess, shortcut, Limits { max_rounds: 0 }).verdict() == :inconclusive
}

const farm = "trips Farm -> Work 1\n"
const lane = "road Lane Farm -> Work minutes 100 capacity 100\n"

test "cutting off one trip isn't outweighed by any saving, or by connecting others" {
  effect = effect_of(
    braess + shortcut + farm + lane + "trips Work -> Home 9",
    "close Lane\nclose Shortcut\nroad Back Work -> Home minutes 1 capacity 9",
  )
  expect effect.verdict() == :cuts_off and effect.change().value.is_near(-60_000, 0.01)
  expect (effect.cut_off_trips, effect.connected_trips, effect.compared_trips) == (1, 9, 4000)
}

test "the time of newly connected trips doesn't count against a road" {
  effect = effect_of(braess + farm, lane)
  expect effect.verdict() == :connects and effect.change().sign() == :inconclusive
}

test "trips that never had a route don't hide the verdict" {
  expect effect_of(braess + farm, shortcut).verdict() == :worse
}

test "connecting trips is worse for the rest only if they lose more than the error" {
  (minutes, verdict) = each(
    (90.0, Verdict.connects),
    (100.0, Verdict.connects),
    (105.0, Verdict.connects),
    (105.5, Verdict.connects_but_worse),
  )
  effect = Effect {
    cut_off_trips: 0,
    connected_trips: 1,
    compared_trips: 10,
    before: Estimate { value: 100, error: 2 },
    after: Estimate { value: minutes, error: 3 },
  }

  expect effect.verdict() == verdict
}
