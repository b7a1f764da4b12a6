// Who is pulling at each calamity's prop.
import /site/src/rules/calamities { Calamity, Team, follows_the_pull }
import /site/src/rules/cast { Family, Prop }
import /site/src/rules/chains { Lead }
import ./dancers { Guest }
import ./party { Party }
import ./space { Point }

// This comes first in a step, so that it sees every dip that a sneeze has made since the last.
pub fn step(edit party: Party, seconds: F64) {
  claim identical(party.story.chains, old party.story.chains)

  for calamity in Calamity.all { pull(edit party, calamity, seconds) }
}

fn pull(edit party: Party, calamity: Calamity, seconds: F64) {
  spec line = (old party).story.chains.line(:prop(calamity.prop))
  spec pullers = Team { calamity, pups: line.size, mothers: mothers_at(old party, calamity.prop) }
  claim follows_the_pull(old party.story.calamities, party.story.calamities, pullers, seconds)

  was_running = party.story.calamities.is_running(calamity)
  mothers = mothers_at(party, calamity.prop)
  party.story.pass_time(calamity, mothers, seconds)
  if party.story.calamities.is_running(calamity) and not was_running {
    party.add_gag(:calamity(calamity), site_of(party, calamity))
  }

  // A prop that has been put right doesn't strain until it could give way again.
  team = Team { calamity, pups: party.story.chains.line(:prop(calamity.prop)).size, mothers }
  is_ready = party.story.calamities.phase(calamity) is :ready(_)
  wanted = if is_ready { min(F64(team.pull()) / F64(calamity.mark), 1.0) } else { 0.0 }
  party.strains[Int(calamity)] += (wanted - party.strain(calamity)).clamp(-seconds, 2.0 * seconds)
}

// Where to look, to see a calamity.
pub fn site_of(party: Party, calamity: Calamity) -> Point {
  knot = party.cords[Int(calamity.prop)].knot()
  site = match calamity {
    :shoe => knot.mix(party.dancers[Int(Guest.groom)].hip, 0.7)
    :cat => knot.mix(party.cat.paws.place, 0.7)
    :lights | :cake => knot
  }

  site.at_height(130.0)
}

// The mothers who are tugging at a prop's chain, in the cast's order.
fn mothers_at(party: Party, prop: Prop) -> List<Family> {
  claim every family: Family {
    result.has(family) == any pup in party.story.chains.line(:prop(prop)) {
      party.mothers.get(Int(family))?.mood == :tugging(pup)
    }
  }

  claim every index in 1..result.size { Int(result[index - 1]) < Int(result[index]) }

  Family.all.filter(family => {
    party.mother(family).mood is :tugging(pup) and party.story.chains.lead_of(pup) == :prop(prop)
  })
}

// Whether this chain's prop is in the middle of its calamity.
pub fn is_in_calamity(party: Party, lead: Lead) -> Bool {
  Calamity.all.any(calamity => {
    lead == :prop(calamity.prop) and party.story.calamities.is_running(calamity)
  })
}
