import random
import ./effect { Verdict }
import ./samples { braess, shortcut, study_of }

fn verdicts(text: Str, proposal: Str) -> List<(Text, Verdict)> {
  study_of(text, proposal).judged_with_rest.map(judged => (judged.name(), judged.effect.verdict()))
}

test "a road that's reopened, or opened the other way, is judged as added" {
  two_way = shortcut.replace("->", "<->")
  closure = each("close Shortcut", "close Shortcut from North")
  expect verdicts(braess + two_way + closure, "open Shortcut") == [("Shortcut", :worse)]
}

test "a road that was open already, or that ends up closed, isn't judged as added" {
  expect verdicts(braess, "close NorthRing\nopen NorthRing\nchange SouthRing capacity 5") == []
  expect verdicts(braess, shortcut + "close Shortcut") == []
}

test "two roads that only do harm together are both flagged" {
  halves = """
    road Up North -> Middle minutes 0 capacity 9
    road Down Middle -> South minutes 0 capacity 9
    """
  expect verdicts(braess, halves) == [("Up", :worse), ("Down", :worse), ("Up + Down", :worse)]
}

test "a direction that was open already stays open while its road is judged" {
  one_way = shortcut.replace("->", "<->") + "close Shortcut from North\ntrips South -> North 1"
  expect verdicts(braess + one_way, "open Shortcut") == [("Shortcut", :worse)]
}

test "a road that's judged alone gets no help from a closed road or a banned turn" {
  text = """
    road Slow A -> D minutes 60 capacity 9
    road Middle B -> C minutes 1 capacity 9
    road Last C -> D minutes 1 capacity 9
    trips A -> D 1

    """
  (obstacle, change, verdict) = each(
    ("close Middle", "open Middle", Verdict.inconclusive),
    ("ban Middle onto Last at C", "allow Middle onto Last at C", Verdict.inconclusive),
    ("", "ban First onto Middle at B\nchange Slow minutes 50", Verdict.inconclusive),
    ("ban through at C", "allow through at C", Verdict.inconclusive),
    ("", "ban through at B\nchange Slow minutes 50", Verdict.inconclusive),
    ("ban through at B", "allow through at B\nchange Slow minutes 50", Verdict.better),
    ("", "ban through at C", Verdict.better),
    ("", "close Middle", Verdict.better),
    ("", "ban Middle onto Last at C", Verdict.better),
  )
  proposal = "road First A -> B minutes 1 capacity 9\n{change}"
  alone = study_of(text + obstacle, proposal).judged_alone
  expect alone.any(judged => judged.name() == "First" and judged.effect.verdict() == verdict)
}

test "a road is the whole proposal just if all other settings end as they are today" (seed: u32) {
  var rng = random.new(seed)
  tenths = 1 + rng.below(999)
  required: List<Text> = ["minutes {F64(tenths) / 10}", "capacity {1 + rng.below(999)}"]
  defaults: List<Text> = ["delay {F64(15 * tenths) / 1000}", "power 4"]
  written = (required + defaults.filter(_ => rng.chance(0.5))).join(" ")
  text = "road Old A <-> B {written}\njunction A {written}\ntrips A -> B 100"

  rewritten = (required + defaults.filter(_ => rng.chance(0.5))).join(" ")
  var proposal = "road New A -> B minutes 5 capacity 100\njunction A {rewritten}\n"
  var is_undone = true
  for setting in required + defaults {
    if rng.chance(0.3) { continue }
    stretch = if rng.chance(0.5) { "Old" } else { "Old from B" }
    name = setting.cut(' ').0
    proposal.add("change {stretch} {name} {if name == "power" { 5 } else { 1000 }}\n")
    if rng.chance(0.8) { proposal.add("change {stretch} {setting}\n") } else { is_undone = false }
  }

  expect study_of(text, proposal).judged_alone.is_empty() == is_undone
}
