// The facts that a title card can state, and what makes each one true.
import ./calamities { Team }
import ./cast { Family, Pup, all_pups, family_of }
import ./chains { Chains, Place }

// What a mother finds when she counts the pups behind her.
pub data Tally { family: Family, own: Size, strangers: Size }

// Where a pup has got to, in a chain of `chain_size` pups.
pub data Sighting { pup: Pup, place: Place, chain_size: Size }

// Blame is for a calamity that's over, so nothing that happens to the chains can make it false.
// Story lets it up only when it's owed.
pub type Card = count(Tally) | news(Sighting) | blame(Team) | all_home

pub fn Tally.of(chains: Chains, family: Family) -> Tally {
  claim result.family == family and Card.count(result).is_true(chains)

  line = chains.line(:mother(family))
  own = line.count(pup => family_of(pup) == family)
  Tally { family, own, strangers: line.size - own }
}

pub fn Tally.total(self) -> Int { @own + @strangers }
pub fn Tally.missing(self) -> Int { @family.litter().size - @own }
pub fn Tally.is_right(self) -> Bool { @missing() == 0 and @strangers == 0 }

pub fn Sighting.of(chains: Chains, pup: Pup) -> Sighting {
  claim result.pup == pup and Card.news(result).is_true(chains)

  place = chains.place(pup)
  Sighting { pup, place, chain_size: chains.line(place.lead).size }
}

pub fn Card.is_true(self, chains: Chains) -> Bool {
  // Story's code and its claims both ask this, so they'd agree even if it were wrong.
  claim result == states_facts(self, chains)

  match self {
    :count(tally) => {
      line = chains.line(:mother(tally.family))
      tally.own == line.count(pup => chains.is_home(pup))
        and tally.own + tally.strangers == line.size
    }
    :news(sighting) => {
      line = chains.line(sighting.place.lead)
      line.get(sighting.place.index) == sighting.pup and line.size == sighting.chain_size
    }
    :blame(_) => true
    :all_home => all_pups.all(pup => chains.is_home(pup))
  }
}

spec fn states_facts(card: Card, chains: Chains) -> Bool {
  match card {
    :count(tally) => {
      behind_her = chains.line(:mother(tally.family))
      tally.own == behind_her.count(pup => family_of(pup) == tally.family)
        and tally.strangers == behind_her.count(pup => family_of(pup) != tally.family)
    }
    :news(sighting) => sighting.place == chains.place(sighting.pup)
      and sighting.chain_size == chains.line(chains.lead_of(sighting.pup)).size
    :blame(_) => true
    :all_home => every pup: Pup { chains.place(pup).lead == :mother(family_of(pup)) }
  }
}
