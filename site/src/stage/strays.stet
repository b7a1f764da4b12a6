// What a chain does once it has been sneezed loose: it flies, lands, and runs for a tail.
import /site/src/rules/cast { Pup }
import /site/src/rules/chains { Lead }
import /site/src/rules/moves { lets_go, nobody_leaves_home }
import /site/src/rules/story { Story }
import ./body { Body }
import ./director
import ./feathers { Feather }
import ./party { Party }
import ./space { Point, bearing }
import ./tails { Tail }

const gravity = 1700.0

// Pups are light, and never fall faster than this.
const gentle_fall = 420.0

const top_speed = 600.0
const bite_reach = 24.0

pub data Search {
  // The chain that it has just let go of, which it won't go back to unless it's led somewhere.
  spurned: Lead?,
  // Its velocity, until it lands.
  flight: Point?,
  speed: F64 = 90.0,
  feather: Feather? = none,
}

// A pup with no feather runs faster and faster, so that no tail can get away.
fn Search.speed_up(edit self, seconds: F64) { @speed = min(@speed + 300.0 * seconds, top_speed) }

pub fn sneeze(edit party: Party, pup: Pup) {
  claim lets_go(old party.story.chains, party.story.chains, pup)

  if party.story.chains.grip(pup) == :nothing { return }
  body = party.pups[pup]
  left = party.story.chains.lead_of(pup)
  loose = Lead.loose(party.story.sneeze(pup))
  veer = (1.3 + party.rng.float() * 0.7) * if party.rng.chance(0.5) { 1.0 } else { -1.0 }

  // A pup that's in the air has nothing to push off from, and so can't be juggled out of the frame.
  hop = max(560.0 - 4.0 * body.nose.y, 0.0)
  party.searches[loose] = Search {
    spurned: if left is :waltz(_) { loose } else { left },
    flight: (bearing(body.heading.angle() + veer) * 170.0).at_height(hop),
  }

  party.add_gag(:sneeze, body.nose)

  // The film may be paused, so these can't wait for the next step.
  feathers.drop_hopeless_feathers(edit party)
  director.take_notes(edit party)
}

pub fn step(edit party: Party, seconds: F64) {
  claim nobody_leaves_home(old party.story.chains, party.story.chains)

  for lead in party.searches.keys() {
    if party.story.chains.line(lead).first() is some(pup) {
      move_leader(edit party, pup, lead, seconds)
    } else {
      _ = party.searches.swap_remove(lead)
    }
  }
}

fn move_leader(edit party: Party, pup: Pup, lead: Lead, seconds: F64) {
  proved require party.story.chains.lead_of(pup) == lead
  claim nobody_leaves_home(old party.story.chains, party.story.chains)

  if party.searches[lead].flight is some(velocity) {
    next = party.pups[pup].nose + velocity * seconds
    party.pups[pup].pull_to(next, seconds)
    falling = velocity.at_height(max(velocity.y - gravity * seconds, -gentle_fall))
    party.searches[lead].flight = if next.y > 0.0 { falling } else { none }
  } else if party.searches[lead].feather?.held_at() is some(place) {
    // It slows down as it nears a feather that's in the hand.
    speed = min(party.pups[pup].nose.distance_to(place) * 9.0, top_speed)
    run(edit party.pups[pup], place, speed, seconds)
  } else {
    run_for_tail(edit party, pup, lead, seconds)
  }
}

fn run_for_tail(edit party: Party, pup: Pup, lead: Lead, seconds: F64) {
  // It bites the tail that it wants and no other, and with no feather, that's the nearest to it.
  proved require party.story.chains.lead_of(pup) == lead
  proved require party.searches.get(lead) is some(search) and search.feather?.held_at() is none
  claim before Story.clamp(_, biter, bitten) {
    biter == pup and tails.wanted_by(old party, pup)?.lead == bitten
  }

  // The feather never misleads. Its pup bites no other tail, and it stays until the bite.
  spec feather = (old party).searches[lead].feather
  claim before Story.clamp(_, _, bitten) {
    if feather is some(:riding(target)) { bitten == target }
  }

  claim if Story.clamp called {
    party.searches[lead].feather is none
  } else {
    party.searches[lead].feather == feather
  }

  wanted = tails.wanted_by(party, pup)
  if wanted is some(tail) and can_bite(party.pups[pup], lead, tail) {
    bite(edit party, pup, lead, tail)
  } else if party.searches[lead].feather is some(:riding(target)) {
    // It keeps to the floor below a tail that's too high to take.
    goal = wanted?.tip else party.end_of(target).flat()
    run(edit party.pups[pup], goal, top_speed, seconds)
  } else if wanted is some(tail) {
    party.searches[lead].speed_up(seconds)
    run(edit party.pups[pup], tail.tip, party.searches[lead].speed, seconds)
  }
}

// A leader bites its own chain's end from any distance, and curls round afterwards.
fn can_bite(body: Body, own: Lead, tail: Tail) -> Bool {
  tail.lead == own or body.nose.distance_to(tail.tip) < bite_reach
}

fn bite(edit party: Party, pup: Pup, own: Lead, tail: Tail) {
  party.story.clamp(pup, tail.lead)
  party.add_gag(:bite, tail.tip)
  party.director.newsworthy.push(pup)
  feathers.clear_up_after_bite(edit party, own, tail.lead)
}

fn run(edit body: Body, goal: Point, speed: F64, seconds: F64) {
  body.pull_to(body.nose.toward(goal, speed * seconds), seconds)
}
