// A ban on passing through one place. It's kept apart from the bans on single turns, which apply
// again once it's lifted, and it doesn't list its turns, since thousands of roads may meet there.
import ./network { LinkId }

pub type ThroughBan =
  | every_turn
  | turns_with(Frozen<Set<LinkId>>)     // just those onto or off one of these links
  | turns_without(Frozen<Set<LinkId>>)  // all but those

// Whether it bans the turn from one link onto the next, which meet at its place.
pub fn ThroughBan.covers(self, link: LinkId, next: LinkId) -> Bool {
  match self {
    :every_turn => true
    :turns_with(links) => links.has(link) or links.has(next)
    :turns_without(links) => not links.has(link) and not links.has(next)
  }
}
