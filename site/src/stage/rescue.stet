// What a mother does about it: she carries on, stops, counts, and goes to tow them back.
import /site/src/rules/calamities { Calamity }
import /site/src/rules/cards { Tally }
import /site/src/rules/cast { Family, Prop, Pup, all_pups }
import /site/src/rules/moves { nobody_leaves_home }
import ./body { Body }
import ./mother { Mood, Mother, Obstacle }
import ./party { Party }
import ./pulling
import ./shoes { Shoe, dodge }
import ./space { Point }

const oblivious_seconds = 1.9
const tug_seconds = 1.4
const cuddle_seconds = 1.5
const grab_reach = 45.0

pub fn step(edit party: Party, family: Family, feet: [Shoe], seconds: F64) {
  claim nobody_leaves_home(old party.story.chains, party.story.chains)

  tally = Tally.of(party.story.chains, family)
  mood = next_mood(party, party.mother(family), tally)
  party.mother(family).feel(mood)
  party.mother(family).mood_age += seconds
  party.mother(family).load = tally
  act(edit party, family, dodge(feet, party.mother(family).body.nose), seconds)
}

// Each mother feels the pups that came home in this step, or they could hide a loss in the next.
pub fn note_arrivals(edit party: Party) {
  for edit mother in party.mothers {
    mother.load.own = Tally.of(party.story.chains, mother.family).own
  }
}

// The director moves her on from `puzzled` and `counting`, since she has to wait for her card.
fn next_mood(party: Party, mother: Mother, tally: Tally) -> Mood {
  has_lost_one = tally.own < mother.load.own
  match mother.mood {
    :oblivious if mother.mood_age > oblivious_seconds => :puzzled
    :puzzled if tally.is_right() => :strolling
    :counting if party.story.card != :count(tally) => :puzzled
    :fetching | :tugging(_) | :cuddling if has_lost_one => :oblivious
    :strolling if tally.missing() > 0 or tally.strangers > mother.load.strangers => :oblivious
    :fetching => pursuit(party, mother)
    :tugging(pup) if not can_tug(party, pup) => :fetching
    :cuddling if mother.mood_age > cuddle_seconds => :fetching
    else => mother.mood
  }
}

fn pursuit(party: Party, mother: Mother) -> Mood {
  pup = nearest_stray(party, mother) else return :strolling
  is_there = (scruff(party, pup) - mother.body.nose).flat().length() < grab_reach
  if is_there and can_tug(party, pup) { :tugging(pup) } else { :fetching }
}

fn can_tug(party: Party, pup: Pup) -> Bool {
  not party.story.chains.is_home(pup) and party.story.chains.lead_of(pup) is not :loose(_)
}

// She goes for the first of her pups in a chain, so that those behind it come too.
fn nearest_stray(party: Party, mother: Mother) -> Pup? {
  chains = party.story.chains
  strays = mother.family.litter().filter(pup => not chains.is_home(pup))
  nearest = try strays.min_by(pup => party.pups[pup].rump.distance_to(mother.body.nose))
  chains.line(chains.lead_of(nearest)).first_where(pup => strays.has(pup))
}

// Where she takes hold to tow `pup`, which is behind the last of her own that follow it.
fn scruff(party: Party, pup: Pup) -> Point { party.pups[party.story.chains.last_sibling(pup)].rump }

fn act(edit party: Party, family: Family, sidestep: Point, seconds: F64) {
  match copy party.mother(family).mood {
    :strolling | :oblivious => {
      crowd = others_than(party, family)
      party.mothers[Int(family)].stroll(crowd, sidestep, edit party.rng, seconds)
    }
    :puzzled | :counting | :cuddling => party.mother(family).stand(sidestep, seconds)
    :fetching => {
      pup = nearest_stray(party, party.mother(family)) else return
      goal = scruff(party, pup)
      party.mother(family).run_to(goal, sidestep, seconds)
    }
    :tugging(pup) => tug(edit party, family, pup, seconds)
  }
}

// Everyone who isn't in this mother's chain. Anyone making a fuss is given room to be seen.
fn others_than(party: Party, family: Family) -> List<Obstacle> {
  var crowd = List<Obstacle>()
  for pup in all_pups {
    if party.story.chains.lead_of(pup) == :mother(family) { continue }
    crowd.push(obstacle(party.pups[pup], not party.story.chains.is_home(pup)))
  }

  for mother in party.mothers {
    if mother.family != family { crowd.push(obstacle(mother.body, mother.mood != :strolling)) }
  }

  crowd
}

fn obstacle(body: Body, is_making_a_fuss: Bool) -> Obstacle {
  Obstacle { place: body.middle(), berth: if is_making_a_fuss { 190.0 } else { 95.0 } }
}

fn tug(edit party: Party, family: Family, pup: Pup, seconds: F64) {
  // A pup only lets go once it's back on the floor, or at a tail's height above it.
  claim if (old party).pups.get(pup) is some(body) and body.nose.y > 40.0 {
    identical(party.story, old party.story)
  }

  // Nobody is rescued from the chain of a calamity that's running.
  claim every calamity: Calamity {
    if (old party).story.calamities.is_running(calamity)
        and (old party).story.chains.lead_of(pup) == :prop(calamity.prop) {
      identical(party.story, old party.story)
    }
  }

  hold = scruff(party, pup)
  is_carried = pulling.is_in_calamity(party, party.story.chains.lead_of(pup))
  party.mother(family).hang_on(hold, is_carried, seconds)
  if is_carried { return }
  if party.mother(family).mood_age < tug_seconds or party.pups[pup].nose.y > 40.0 { return }

  // A sneeze can take away the pup that she had hold of, and leave her far from the rest.
  if party.mother(family).body.nose.distance_to(hold) >= grab_reach { return }
  party.story.fetch(pup)
  party.add_gag(:pop, party.pups[pup].nose)
  party.mother(family).feel(:cuddling)
}

// Whether a mother has hung on to this prop's chain for long enough to bring a balloon down.
pub fn is_hauled(party: Party, prop: Prop) -> Bool {
  party.mothers.any(mother => {
    mother.mood is :tugging(pup)
      and party.story.chains.lead_of(pup) == :prop(prop)
      and mother.mood_age > tug_seconds
  })
}
