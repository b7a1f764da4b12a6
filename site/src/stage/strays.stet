// What a chain does once it has been sneezed loose: it flies, lands, and runs for a tail.
import /site/src/rules/cast { Family, Prop, Pup }
import /site/src/rules/chains { Chains, Lead }
import /site/src/rules/moves { lets_go, nobody_leaves_home }
import /site/src/rules/story { Story }
import ./body { Body }
import ./director
import ./party { Party }
import ./space { Point, bearing }

const gravity = 1700.0

// Pups are light, and never fall faster than this.
const gentle_fall = 420.0

const top_speed = 600.0
const bite_reach = 24.0
const highest_tail = 60.0

// A shorter chain can't bend far enough to see its own end.
const smallest_waltz = 3

const mothers_and_props =
  Family.all.map(family => Lead.mother(family)) + Prop.all.map(prop => Lead.prop(prop))

// The audience's feather. A loose pup follows it, and bites nothing while it's in the hand.
pub type Feather =
  // It hasn't moved since the press, which may yet turn out to be only a click.
  | resting(Point)
  | moved(Point)
  // It has been let go, and stays on the end of its target until the pup bites.
  | riding(target: Lead)

// Where the feather is being held, if it still is.
pub fn Feather.hand(self) -> Point? {
  if self is :resting(place) | :moved(place) { place } else { none }
}

pub data Search {
  // The chain that it has just let go of, which it won't go back to unless it's led somewhere.
  spurned: Lead?,
  // Its velocity, until it lands.
  flight: Point?,
  speed: F64 = 90.0,
  feather: Feather? = none,
}

// The free end of a chain.
pub data Tail { lead: Lead, tip: Point }

pub fn sneeze(edit party: Party, pup: Pup) {
  claim lets_go(old party.story.chains, party.story.chains, pup)

  if party.story.chains.grip(pup) == :nothing { return }
  body = party.pups[pup]
  left = party.story.chains.lead_of(pup)
  loose = Lead.loose(party.story.sneeze(pup))
  veer = (1.3 + party.rng.float() * 0.7) * if party.rng.chance(0.5) { 1.0 } else { -1.0 }

  // A pup that's in the air has nothing to push off from, and so can't be juggled out of the frame.
  hop = max(560.0 - 4.0 * body.nose.y, 0.0)
  party.searches[loose] = Search {
    spurned: if left is :waltz(_) { loose } else { left },
    flight: (bearing(body.heading.angle() + veer) * 170.0).at_height(hop),
  }

  party.add_gag(:sneeze, body.nose)

  // The film may be paused, so these can't wait for the next step.
  drop_hopeless_feathers(edit party)
  director.take_notes(edit party)
}

// Shows a loose pup the feather, or takes it away. A pup that's holding something ignores it.
pub fn offer_feather(edit party: Party, pup: Pup, feather: Feather?) {
  claim identical(party.story, old party.story)

  if party.story.chains.grip(pup) != :nothing { return }
  edit search = party.searches[party.story.chains.lead_of(pup)]
  search.feather = feather
  if feather is some(:moved(_)) { search.spurned = none }
}

// The audience lets go of a pup's feather. If it has moved, it settles on the tail with the big
// ring.
pub fn let_go(edit party: Party, pup: Pup) {
  claim identical(party.story, old party.story)
  claim match feather_of(old party, pup) {
    some(:moved(_)) if wanted_by(old party, pup) is some(ringed) =>
      feather_of(party, pup) == :riding(ringed.lead)
    some(:riding(target)) => feather_of(party, pup) == :riding(target)
    else => feather_of(party, pup) is none
  }

  // Whenever the big ring shows, letting go makes that tail the target.
  claim if ringed_by(old party, pup) is some(tail) { feather_of(party, pup) == :riding(tail.lead) }

  claim every other: Pup {
    other == pup or identical(feather_of(party, other), feather_of(old party, other))
  }

  match copy feather_of(party, pup) {
    some(:resting(_)) => offer_feather(edit party, pup, none)
    some(:moved(_)) => {
      riding = wanted_by(party, pup).map(tail => Feather.riding(tail.lead))
      offer_feather(edit party, pup, riding)
    }
    some(:riding(_)) | none => return
  }
}

// The tail that has this pup's big ring. None has while the press may still be a click.
pub fn ringed_by(party: Party, pup: Pup) -> Tail? {
  if feather_of(party, pup) is some(:moved(_)) { wanted_by(party, pup) } else { none }
}

// Only the leader of a loose chain has a feather.
pub fn feather_of(party: Party, pup: Pup) -> Feather? {
  if party.story.chains.grip(pup) != :nothing { return none }
  party.searches[party.story.chains.lead_of(pup)].feather
}

// The target of each feather that's riding.
pub fn targets(party: Party) -> List<Lead> {
  party.searches.values().filter_map(search => {
    if search.feather is some(:riding(chain)) { some(chain) } else { none }
  })
}

// The feathers on a loose chain's end stay there, now that it's the end of the chain `joined`.
fn carry_feathers(edit party: Party, loose: Lead, joined: Lead) {
  claim identical(party, Party { ..old party, searches: party.searches })
  claim every own, was in old party.searches {
    party.searches.get(own) is some(now)
      and identical(
        now.feather,
        if was.feather == :riding(loose) { some(Feather.riding(joined)) } else { was.feather },
      )
  }

  for _, edit search in party.searches {
    if search.feather == :riding(loose) { search.feather = :riding(joined) }
  }
}

// A feather doesn't stay on a chain that its pup can no longer join.
fn drop_hopeless_feathers(edit party: Party) {
  claim identical(party, Party { ..old party, searches: party.searches })
  claim every own, was in old party.searches {
    is_hopeless = was.feather is some(:riding(target))
      and (not party.story.chains.has_end(target)
        or (target == own and party.story.chains.line(own).size < 3))
    party.searches.get(own) is some(now)
      and identical(now.feather, if is_hopeless { none } else { was.feather })
  }

  for own, edit search in party.searches {
    if search.feather is some(:riding(target)) and not can_join(party.story.chains, own, target) {
      search.feather = none
    }
  }
}

fn can_join(chains: Chains, own: Lead, lead: Lead) -> Bool {
  chains.has_end(lead) and (lead != own or chains.line(own).size >= smallest_waltz)
}

pub fn step(edit party: Party, seconds: F64) {
  claim nobody_leaves_home(old party.story.chains, party.story.chains)

  for lead in party.searches.keys() {
    if party.story.chains.line(lead).first() is some(pup) {
      move_leader(edit party, pup, lead, seconds)
    } else {
      _ = party.searches.swap_remove(lead)
    }
  }
}

fn move_leader(edit party: Party, pup: Pup, lead: Lead, seconds: F64) {
  proved require party.story.chains.lead_of(pup) == lead
  claim nobody_leaves_home(old party.story.chains, party.story.chains)

  if party.searches[lead].flight is some(velocity) {
    next = party.pups[pup].nose + velocity * seconds
    party.pups[pup].pull_to(next, seconds)
    falling = velocity.at_height(max(velocity.y - gravity * seconds, -gentle_fall))
    party.searches[lead].flight = if next.y > 0.0 { falling } else { none }
  } else if party.searches[lead].feather?.hand() is some(place) {
    chase_feather(edit party.pups[pup], place, seconds)
  } else {
    run_for_tail(edit party, pup, lead, seconds)
  }
}

fn chase_feather(edit body: Body, place: Point, seconds: F64) {
  gap = body.nose.distance_to(place)
  body.pull_to(body.nose.toward(place, min(gap * 9.0, top_speed) * seconds), seconds)
}

fn run_for_tail(edit party: Party, pup: Pup, lead: Lead, seconds: F64) {
  // It bites the tail that it wants and no other, and with no feather, that's the nearest to it.
  proved require party.story.chains.lead_of(pup) == lead
  proved require party.searches.get(lead) is some(search) and search.feather?.hand() is none
  claim before Story.clamp(_, biter, bitten) {
    biter == pup and wanted_by(old party, pup)?.lead == bitten
  }

  // The feather never misleads. Its pup bites no other tail, and it stays until the bite.
  spec feather = (old party).searches[lead].feather
  claim before Story.clamp(_, _, bitten) {
    if feather is some(:riding(target)) { bitten == target }
  }

  claim if Story.clamp called {
    party.searches[lead].feather is none
  } else {
    party.searches[lead].feather == feather
  }

  nose = party.pups[pup].nose
  wanted = wanted_by(party, pup)
  if wanted is some(tail) and (tail.lead == lead or nose.distance_to(tail.tip) < bite_reach) {
    party.story.clamp(pup, tail.lead)
    party.add_gag(:bite, tail.tip)
    party.director.newsworthy.push(pup)
    party.searches[lead].feather = none
    carry_feathers(edit party, lead, tail.lead)
    drop_hopeless_feathers(edit party)
  } else if party.searches[lead].feather is some(:riding(target)) {
    // It keeps to the floor below a tail that's too high to take.
    goal = wanted?.tip else party.end_of(target).flat()
    party.pups[pup].pull_to(nose.toward(goal, top_speed * seconds), seconds)
  } else if wanted is some(tail) {
    // It runs faster and faster, so that no tail can get away.
    speed = min(party.searches[lead].speed + 300.0 * seconds, top_speed)
    party.searches[lead].speed = speed
    party.pups[pup].pull_to(nose.toward(tail.tip, speed * seconds), seconds)
  }
}

// The tail that the leader of a loose chain is going for, or would if its feather were let go now.
pub fn wanted_by(party: Party, pup: Pup) -> Tail? {
  spec feather = party.searches[party.story.chains.lead_of(pup)].feather
  spec from = feather?.hand() else party.pups[pup].nose
  claim if result is some(tail) {
    would_take(party, pup, tail.lead) and identical(tail.tip, party.end_of(tail.lead))
  }

  claim if feather is some(:riding(target)) {
    if would_take(party, pup, target) { result?.lead == target } else { result is none }
  }

  claim every lead: Lead {
    if would_take(party, pup, lead) and feather is not some(:riding(_)) {
      result is some(tail) and not party.end_of(lead).distance_to(from) < tail.tip.distance_to(from)
    }
  }

  search = party.searches[party.story.chains.lead_of(pup)]
  tails = tails_for(party, pup)
  if search.feather is some(:riding(target)) {
    return tails.first_where(tail => tail.lead == target)
  }

  lookout = search.feather?.hand() else party.pups[pup].nose
  tails.min_by(tail => tail.tip.distance_to(lookout))
}

// Every tail that the leader of a loose chain is able and willing to take.
pub fn tails_for(party: Party, pup: Pup) -> List<Tail> {
  claim every tail in result {
    would_take(party, pup, tail.lead) and identical(tail.tip, party.end_of(tail.lead))
  }

  claim every lead: Lead {
    if would_take(party, pup, lead) {
      any tail in result { tail.lead == lead }
    }
  }

  chains = party.story.chains
  own = chains.lead_of(pup)
  leads = mothers_and_props + party.searches.keys()
  prove every lead: Lead {
    leads.has(lead) == (lead is :mother(_) | :prop(_) or party.searches.has(lead))
  }

  willing =
    leads.filter(lead => can_join(chains, own, lead) and party.searches[own].spurned != lead)
  prove every lead: Lead {
    if would_take(party, pup, lead) { willing.has(lead) }
  }

  prove every lead in willing {
    if party.end_of(lead).y < 60.0 { would_take(party, pup, lead) }
  }

  willing
    .map(lead => Tail { lead, tip: party.end_of(lead) })
    .filter(tail => tail.tip.y < highest_tail)
}

// The limits are written out again, so that a slip in a constant breaks the proof.
spec fn would_take(party: Party, pup: Pup, lead: Lead) -> Bool {
  chains = party.story.chains
  own = chains.lead_of(pup)
  (lead is :mother(_) | :prop(_) or party.searches.has(lead))
    and chains.has_end(lead)
    and party.searches[own].spurned != lead
    and (lead != own or chains.line(own).size >= 3)
    and party.end_of(lead).y < 60.0
}
