// A feather's life: it's held, it's let go, it rides on a tail, and the pup's bite takes it away.
import /site/src/rules/cast { Pup }
import /site/src/rules/chains { Lead }
import ./party { Party }
import ./space { Point }
import ./tails { Tail }

// A feather in the hand. While it's resting, the press may yet turn out to be only a click.
pub type Hold = resting(Point) | moved(Point)

pub fn Hold.place(self) -> Point {
  match self {
    :resting(place) | :moved(place) => place
  }
}

pub type Feather =
  // Its pup follows it, and bites nothing.
  | held(Hold)
  // It has been let go, and stays on the end of its target until the pup bites.
  | riding(target: Lead)

// Where the feather is being held, if it still is.
pub fn Feather.held_at(self) -> Point? {
  if self is :held(hold) { hold.place() } else { none }
}

// Shows a loose pup this feather, in place of any other. A pup that's holding something ignores it.
pub fn offer_feather(edit party: Party, pup: Pup, hold: Hold) {
  claim identical(party.story, old party.story)

  if party.story.chains.grip(pup) != :nothing { return }
  edit search = party.searches[party.story.chains.lead_of(pup)]
  search.feather = :held(hold)
  if hold is :moved(_) { search.spurned = none }
}

// The audience lets go of a pup's feather. If it has moved, it settles on the tail with the big
// ring.
pub fn let_go(edit party: Party, pup: Pup) {
  claim identical(party.story, old party.story)
  claim match feather_of(old party, pup) {
    some(:held(:moved(_))) if tails.wanted_by(old party, pup) is some(wanted) =>
      feather_of(party, pup) == :riding(wanted.lead)
    some(:riding(target)) => feather_of(party, pup) == :riding(target)
    else => feather_of(party, pup) is none
  }

  // Whenever the big ring shows, letting go makes that tail the target.
  claim if ringed_by(old party, pup) is some(tail) { feather_of(party, pup) == :riding(tail.lead) }

  claim every other: Pup {
    other == pup or identical(feather_of(party, other), feather_of(old party, other))
  }

  if feather_of(party, pup) is not some(:held(_)) { return }
  riding = ringed_by(party, pup).map(tail => Feather.riding(tail.lead))
  party.searches[party.story.chains.lead_of(pup)].feather = riding
}

// The tail that has this pup's big ring. None has while the press may still be a click.
pub fn ringed_by(party: Party, pup: Pup) -> Tail? {
  if feather_of(party, pup) is some(:held(:moved(_))) { tails.wanted_by(party, pup) } else { none }
}

// Only the leader of a loose chain has a feather.
pub fn feather_of(party: Party, pup: Pup) -> Feather? {
  if party.story.chains.grip(pup) != :nothing { return none }
  party.searches[party.story.chains.lead_of(pup)].feather
}

// The target of each feather that's riding.
pub fn targets(party: Party) -> List<Lead> {
  party.searches.values().filter_map(search => {
    if search.feather is some(:riding(chain)) { some(chain) } else { none }
  })
}

// The chain `loose` has just bitten the end of `joined`.
pub fn clear_up_after_bite(edit party: Party, loose: Lead, joined: Lead) {
  claim identical(party, Party { ..old party, searches: party.searches })
  claim party.searches.get(loose) is some(search) and search.feather is none

  party.searches[loose].feather = none
  carry_feathers(edit party, loose, joined)
  drop_hopeless_feathers(edit party)
}

// The feathers on a loose chain's end stay there, now that it's the end of the chain `joined`.
fn carry_feathers(edit party: Party, loose: Lead, joined: Lead) {
  claim identical(party, Party { ..old party, searches: party.searches })
  claim every own, was in old party.searches {
    party.searches.get(own) is some(now)
      and identical(
        now.feather,
        if was.feather == :riding(loose) { some(Feather.riding(joined)) } else { was.feather },
      )
  }

  for _, edit search in party.searches {
    if search.feather == :riding(loose) { search.feather = :riding(joined) }
  }
}

// A feather doesn't stay on a chain that its pup can no longer join.
pub fn drop_hopeless_feathers(edit party: Party) {
  claim identical(party, Party { ..old party, searches: party.searches })
  claim every own, was in old party.searches {
    is_hopeless = was.feather is some(:riding(target))
      and (not party.story.chains.has_end(target)
        or (target == own and party.story.chains.line(own).size < 3))
    party.searches.get(own) is some(now)
      and identical(now.feather, if is_hopeless { none } else { was.feather })
  }

  for own, edit search in party.searches {
    if search.feather is some(:riding(target))
        and not tails.can_join(party.story.chains, own, target) {
      search.feather = none
    }
  }
}
