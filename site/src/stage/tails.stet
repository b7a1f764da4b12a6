// Which tails a loose pup may take, and which of them it wants.
import /site/src/rules/cast { Family, Prop, Pup }
import /site/src/rules/chains { Chains, Lead }
import ./party { Party }
import ./space { Point }

const highest_tail = 60.0

// A shorter chain can't bend far enough to see its own end.
const smallest_waltz = 3

const mothers_and_props =
  Family.all.map(family => Lead.mother(family)) + Prop.all.map(prop => Lead.prop(prop))

// The free end of a chain.
pub data Tail { lead: Lead, tip: Point }

pub fn can_join(chains: Chains, own: Lead, lead: Lead) -> Bool {
  chains.has_end(lead) and (lead != own or chains.line(own).size >= smallest_waltz)
}

// The tail that the leader of a loose chain is going for, or would if its feather were let go now.
pub fn wanted_by(party: Party, pup: Pup) -> Tail? {
  spec feather = party.searches[party.story.chains.lead_of(pup)].feather
  spec from = feather?.held_at() else party.pups[pup].nose
  claim if result is some(tail) {
    would_take(party, pup, tail.lead) and identical(tail.tip, party.end_of(tail.lead))
  }

  claim if feather is some(:riding(target)) {
    if would_take(party, pup, target) { result?.lead == target } else { result is none }
  }

  claim every lead: Lead {
    if would_take(party, pup, lead) and feather is not some(:riding(_)) {
      result is some(tail) and not party.end_of(lead).distance_to(from) < tail.tip.distance_to(from)
    }
  }

  search = party.searches[party.story.chains.lead_of(pup)]
  tails = tails_for(party, pup)
  if search.feather is some(:riding(target)) {
    return tails.first_where(tail => tail.lead == target)
  }

  lookout = search.feather?.held_at() else party.pups[pup].nose
  prove every lead: Lead {
    if would_take(party, pup, lead) {
      any tail in tails { identical(tail.tip, party.end_of(lead)) }
    }
  }

  tails.min_by(tail => tail.tip.distance_to(lookout))
}

// Every tail that the leader of a loose chain is able and willing to take.
pub fn tails_for(party: Party, pup: Pup) -> List<Tail> {
  claim every tail in result {
    would_take(party, pup, tail.lead) and identical(tail.tip, party.end_of(tail.lead))
  }

  claim every lead: Lead {
    if would_take(party, pup, lead) {
      any tail in result { tail.lead == lead }
    }
  }

  chains = party.story.chains
  own = chains.lead_of(pup)
  leads = mothers_and_props + party.searches.keys()
  prove every lead: Lead {
    leads.has(lead) == (lead is :mother(_) | :prop(_) or party.searches.has(lead))
  }

  willing =
    leads.filter(lead => can_join(chains, own, lead) and party.searches[own].spurned != lead)
  prove every lead: Lead {
    if would_take(party, pup, lead) { willing.has(lead) }
  }

  prove every lead in willing {
    if party.end_of(lead).y < 60.0 { would_take(party, pup, lead) }
  }

  willing
    .map(lead => Tail { lead, tip: party.end_of(lead) })
    .filter(tail => tail.tip.y < highest_tail)
}

// The limits are written out again, so that a slip in a constant breaks the proof.
spec fn would_take(party: Party, pup: Pup, lead: Lead) -> Bool {
  chains = party.story.chains
  own = chains.lead_of(pup)
  (lead is :mother(_) | :prop(_) or party.searches.has(lead))
    and chains.has_end(lead)
    and party.searches[own].spurned != lead
    and (lead != own or chains.line(own).size >= 3)
    and party.end_of(lead).y < 60.0
}
