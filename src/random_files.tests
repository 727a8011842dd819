// Draws the lines of a town or a proposal at random, and builds the model's network beside them.
// Nothing in these files slows down as it fills, which is what model.tests needs.
import random
import ./curve { Curve }
import ./model { Rule, Scope, apply_rules }
import ./network { Network, PlaceId }

// Makes a few changes to the network, and returns the lines that ask for them.
pub fn random_lines(edit rng: random.Rng, edit network: Network, edit rules: List<Rule>) -> Text {
  var text = ""
  for _ in 0..rng.below(8) {
    is_new = network.links.is_empty() or rng.chance(0.3)
    line = if is_new {
      random_road(edit rng, edit network)
    } else {
      random_change(edit rng, edit network, edit rules)
    }

    text.add("{line}\n")
    if rng.chance(0.3) {
      text.add("{random_place_rule(edit rng, network, edit rules)}\n")
    }

    if rng.chance(0.15) { text.add("{random_junction(edit rng, edit network)}\n") }
  }

  apply_rules(edit network, rules)
  text
}

fn random_road(edit rng: random.Rng, edit network: Network) -> Text {
  (road, from) = ("R{network.links.size}", rng.below(network.places.size))
  to = (from + 1 + rng.below(network.places.size - 1)) % network.places.size
  curve = Curve { minutes: F64(rng.below(9)), capacity: 1, delay: 0 }
  arrow = if rng.chance(0.5) { "<->" } else { "->" }
  _ = network.add_link(road, from, to, curve)
  if arrow == "<->" { _ = network.add_link(road, to, from, curve) }
  "road {road} P{from} {arrow} P{to} minutes {curve.minutes} capacity 1 delay 0"
}

fn random_road_end(edit rng: random.Rng, network: Network) -> PlaceId {
  link = network.links[rng.below(network.links.size)]
  if rng.chance(0.5) { link.from } else { link.to }
}

fn random_junction(edit rng: random.Rng, edit network: Network) -> Text {
  (place, minutes) = (random_road_end(edit rng, network), F64(rng.below(5)))
  network.junctions[place] = Curve { minutes, capacity: 1, delay: 0 }
  "junction P{place} minutes {minutes} capacity 1 delay 0"
}

fn random_place_rule(edit rng: random.Rng, network: Network, edit rules: List<Rule>) -> Text {
  (place, is_allowed) = (random_road_end(edit rng, network), rng.chance(0.5))
  (scope, words) = match rng.below(4) {
    0 => (Scope.all_u_turns, "u-turns")
    1 => (Scope.u_turns_at(place), "u-turns at P{place}")
    else => (Scope.through(place), "through at P{place}")
  }

  rules.push(Rule { scope, is_allowed })
  if is_allowed { "allow {words}" } else { "ban {words}" }
}

fn random_change(edit rng: random.Rng, edit network: Network, edit rules: List<Rule>) -> Text {
  id = rng.below(network.links.size)
  link = network.links[id]
  is_allowed = rng.chance(0.4)
  verb = if is_allowed { "open" } else { "close" }
  match rng.below(5) {
    0 => {
      for other_id, other in copy network.links {
        if other.road == link.road { network.set_open(other_id, is_allowed) }
      }

      "{verb} {link.road}"
    }
    1 => {
      network.set_open(id, is_allowed)
      "{verb} {link.road} from P{link.from}"
    }
    2 => {
      minutes = F64(rng.below(9))
      network.set_curve(id, Curve { ..link.curve, minutes })
      "change {link.road} from P{link.from} minutes {minutes}"
    }
    else => {
      next = rng.choice(network.places[link.to].exits) else return "# It's a dead end."
      rules.push(Rule { scope: :turn(id, next), is_allowed })
      turn = "{link.road} onto {network.links[next].road} at P{link.to}"
      if is_allowed { "allow {turn}" } else { "ban {turn}" }
    }
  }
}
