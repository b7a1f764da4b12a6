// The chains, together with what the film says about them. The rest of the program changes the
// chains only through a Story, so a card can't outlive its truth and a reunion can't go unnoticed.
import ./calamities { Calamities, Calamity, Team, follows_the_pull }
import ./cards { Card }
import ./cast { Family, Pup, all_pups, family_of }
import ./chains { Chains, Lead }
import ./moves { brings_home, lets_go, takes_hold, tows_in_order }

// Pups that got back to their mother together, and the chain that they came from.
pub data Reunion { pups: List<Pup>, from: Lead } where not pups.is_empty()

pub type Story {
  pub readonly chains: Chains,
  // The title card that's on the screen.
  pub readonly card: Card? = none,
  // The reunions that are still owed a close-up, with the oldest first.
  pub readonly reunions: List<Reunion> = [],
  pub readonly calamities: Calamities = Calamities(),
}
  claim if @card is some(card) { card.is_true(@chains) }

pub fn Story.new() -> Story {
  claim every pup: Pup { result.chains.is_home(pup) }
  claim result.reunions.is_empty() and result.calamities.untold.is_empty()
  claim every calamity: Calamity { result.calamities.phase(calamity) == :ready(0.0) }

  Story { chains: Chains() }
}

// Puts a card on the screen if it's true, and returns whether it is. A calamity's card has to be
// the next that's owed, and is then owed no longer.
pub fn Story.show(edit self, card: Card) -> Bool {
  spec owed = old @calamities.untold
  claim result == if card is :blame(team) { owed.first() == team } else { card.is_true(@chains) }
  claim @calamities.untold == if result and card is :blame(_) { owed[1..] } else { owed[..] }
  claim every calamity: Calamity {
    identical(@calamities.phase(calamity), (old @calamities).phase(calamity))
  }

  claim @card == if result { some(card) } else { old @card }
  claim identical(@chains, old @chains) and @reunions == old @reunions

  if not card.is_true(@chains) { return false }
  if card is :blame(team) {
    if @calamities.untold.first() != team { return false }
    @calamities.tell_oldest()
  }

  @card = card
  true
}

pub fn Story.take_card_down(edit self) {
  claim @card is none and identical(@calamities, old @calamities)
  claim identical(@chains, old @chains) and @reunions == old @reunions

  @card = none
}

pub fn Story.finish_close_up(edit self) {
  require not @reunions.is_empty()
  claim @reunions == (old @reunions)[1..] and identical(@calamities, old @calamities)
  claim identical(@chains, old @chains) and @card == old @card

  _ = @reunions.remove(0)
}

// Moves a calamity on by `seconds`, during which `mothers` were tugging at its chain.
pub fn Story.pass_time(edit self, calamity: Calamity, mothers: List<Family>, seconds: F64) {
  spec team = Team { calamity, pups: (old @chains).line(:prop(calamity.prop)).size, mothers }
  claim follows_the_pull(old @calamities, @calamities, team, seconds)
  claim identical(self, Story { ..old self, calamities: @calamities })

  pups = @chains.line(:prop(calamity.prop)).size
  @calamities.pass_time(Team { calamity, pups, mothers }, seconds)
}

pub fn Story.sneeze(edit self, pup: Pup) -> Int {
  claim lets_go(old @chains, @chains, pup) and @chains.lead_of(pup) == :loose(result)
  claim owes_close_up(old self, self, (old @chains).lead_of(pup))
  claim keeps_true_card(old self, self)
  claim identical(@calamities, old @calamities)

  var next = @chains
  number = next.sneeze(pup)
  @move_on_to(next, @chains.lead_of(pup))
  number
}

pub fn Story.clamp(edit self, pup: Pup, target: Lead) {
  claim takes_hold(old @chains, @chains, pup, target)
  claim owes_close_up(old self, self, (old @chains).lead_of(pup))
  claim keeps_true_card(old self, self)
  claim identical(@calamities, old @calamities)

  var next = @chains
  next.clamp(pup, target)

  // Only its followers can come home with it, and only to the mother whose chain it joins.
  prove every other: Pup {
    if next.is_home(other) and not @chains.is_home(other) {
      target == :mother(family_of(other)) and @chains.lead_of(other) == @chains.lead_of(pup)
    }
  }

  @move_on_to(next, @chains.lead_of(pup))
}

pub fn Story.fetch(edit self, pup: Pup) {
  claim tows_in_order(old @chains, @chains, pup)
  claim brings_home(old @chains, @chains, pup)
  claim owes_close_up(old self, self, (old @chains).lead_of(pup))
  claim keeps_true_card(old self, self)
  claim identical(@calamities, old @calamities)

  var next = @chains
  next.fetch(pup)

  // Only its own brothers and sisters, from its own chain, come home with it.
  prove every other: Pup {
    if next.is_home(other) and not @chains.is_home(other) {
      family_of(other) == family_of(pup) and @chains.lead_of(other) == @chains.lead_of(pup)
    }
  }

  @move_on_to(next, @chains.lead_of(pup))
}

fn Story.move_on_to(edit self, take next: Chains, from: Lead) {
  pups = all_pups.filter(pup => next.is_home(pup) and not @chains.is_home(pup))
  if not pups.is_empty() { @reunions.push(Reunion { pups, from }) }
  if @card is some(card) and not card.is_true(next) { @card = none }
  @chains = next
}

spec fn keeps_true_card(before: Story, after: Story) -> Bool {
  is_still_true = before.card is some(card) and card.is_true(after.chains)
  if is_still_true { after.card == before.card } else { after.card is none }
}

// If any pups have got home, they're of one family and all came from the chain `from`, and one
// close-up of just those pups has joined the queue. Otherwise the queue is as it was.
spec fn owes_close_up(before: Story, after: Story, from: Lead) -> Bool {
  arrived = all_pups.filter(pup => after.chains.is_home(pup) and not before.chains.is_home(pup))
  if arrived.is_empty() { return after.reunions == before.reunions }
  after.reunions.last() is some(reunion)
    and after.reunions == before.reunions + [reunion]
    and reunion.pups == arrived
    and reunion.from == from
    and every pup in arrived { before.chains.lead_of(pup) == from }
    and every pup in arrived { family_of(pup) == family_of(arrived[0]) }
}
