// What a chain does once it has been sneezed loose: it flies, lands, and runs for the nearest tail.
import /site/src/rules/cast { Family, Prop, Pup }
import /site/src/rules/chains { Lead }
import ./party { Party }
import ./space { Point, bearing }

const gravity = 1700.0

// Pups are light, and never fall faster than this.
const gentle_fall = 420.0

const bite_reach = 24.0
const highest_tail = 60.0

// A shorter chain can't bend far enough to see its own end.
const smallest_ring = 3

pub data Search {
  // The chain that it has just let go of, which it won't go straight back to.
  spurned: Lead?,
  // Its velocity, until it lands.
  flight: Point?,
  speed: F64 = 90.0,
}

// The free end of a chain.
pub data Tail { lead: Lead, tip: Point }

pub fn sneeze(edit party: Party, pup: Pup) {
  if party.story.chains.grip(pup) == :nothing { return }
  body = party.pups[pup]
  left = party.story.chains.lead_of(pup)
  loose = Lead.loose(party.story.sneeze(pup))
  veer = (1.3 + party.rng.float() * 0.7) * if party.rng.chance(0.5) { 1.0 } else { -1.0 }

  // A pup that's in the air has nothing to push off from, and so can't be juggled out of the frame.
  hop = max(560.0 - 4.0 * body.nose.y, 0.0)
  party.searches[loose] = Search {
    spurned: if left is :ring(_) { loose } else { left },
    flight: (bearing(body.heading.angle() + veer) * 170.0).at_height(hop),
  }

  party.add_gag(:sneeze, body.nose)
}

pub fn step(edit party: Party, seconds: F64) {
  for lead in party.searches.keys() {
    if party.story.chains.line(lead).first() is some(pup) {
      move_leader(edit party, pup, lead, seconds)
    } else {
      _ = party.searches.swap_remove(lead)
    }
  }
}

fn move_leader(edit party: Party, pup: Pup, lead: Lead, seconds: F64) {
  if party.searches[lead].flight is some(velocity) {
    next = party.pups[pup].nose + velocity * seconds
    party.pups[pup].pull_to(next, seconds)
    falling = velocity.at_height(max(velocity.y - gravity * seconds, -gentle_fall))
    party.searches[lead].flight = if next.y > 0.0 { falling } else { none }
  } else {
    run_for_tail(edit party, pup, lead, seconds)
  }
}

fn run_for_tail(edit party: Party, pup: Pup, lead: Lead, seconds: F64) {
  nose = party.pups[pup].nose
  tail = wanted_by(party, pup) else return
  if tail.lead == lead or nose.distance_to(tail.tip) < bite_reach {
    party.story.clamp(pup, tail.lead)
    party.add_gag(:bite, tail.tip)
    party.director.newsworthy.push(pup)
    return
  }

  // It runs faster and faster, so that no tail can get away.
  speed = min(party.searches[lead].speed + 300.0 * seconds, 600.0)
  party.searches[lead].speed = speed
  party.pups[pup].pull_to(nose.toward(tail.tip, speed * seconds), seconds)
}

// The tail that the leader of a loose chain would go for now.
pub fn wanted_by(party: Party, pup: Pup) -> Tail? {
  chains = party.story.chains
  own = chains.lead_of(pup)
  search = try party.searches.get(own)
  leads = Family.all.map(family => Lead.mother(family))
    + Prop.all.map(prop => Lead.prop(prop))
    + party.searches.keys()
  leads
    .filter(lead => chains.has_end(lead) and search.spurned != lead)
    .filter(lead => lead != own or chains.line(own).size >= smallest_ring)
    .map(lead => Tail { lead, tip: party.end_of(lead) })
    .filter(tail => tail.tip.y < highest_tail)
    .min_by(tail => tail.tip.distance_to(party.pups[pup].nose))
}
