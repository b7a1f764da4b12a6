// The chains, together with what the film says about them. The rest of the program changes the
// chains only through a Story, so a card can't outlive its truth and a reunion can't go unnoticed.
import ./cards { Card }
import ./cast { Pup, all_pups }
import ./chains { Chains, Lead }
import ./moves { brings_home, lets_go, takes_hold, tows_in_order }

// Pups that got back to their mother together, and the chain that they came from.
pub data Reunion { pups: List<Pup>, from: Lead } where not pups.is_empty()

pub type Story {
  pub readonly chains: Chains,
  // The title card that's on the screen.
  pub readonly card: Card? = none,
  // The reunions that are still owed a close-up, with the oldest first.
  pub readonly reunions: List<Reunion> = [],
}
  claim if @card is some(card) { card.is_true(@chains) }

pub fn Story.new() -> Story { Story { chains: Chains() } }

// Puts a card on the screen if it's true, and returns whether it is.
pub fn Story.show(edit self, card: Card) -> Bool {
  claim result == card.is_true(@chains)
  claim @card == if result { some(card) } else { old @card }

  if not card.is_true(@chains) { return false }
  @card = card
  true
}

pub fn Story.take_card_down(edit self) { @card = none }

pub fn Story.finish_close_up(edit self) {
  require not @reunions.is_empty()
  claim @reunions == (old @reunions)[1..]

  _ = @reunions.remove(0)
}

pub fn Story.sneeze(edit self, pup: Pup) -> Int {
  claim lets_go(old @chains, @chains, pup) and @chains.lead_of(pup) == :loose(result)
  claim owes_close_up(old self, self, (old @chains).lead_of(pup))

  var next = @chains
  number = next.sneeze(pup)
  @move_on_to(next, @chains.lead_of(pup))
  number
}

pub fn Story.clamp(edit self, pup: Pup, target: Lead) {
  claim takes_hold(old @chains, @chains, pup, target)
  claim owes_close_up(old self, self, (old @chains).lead_of(pup))

  var next = @chains
  next.clamp(pup, target)
  @move_on_to(next, @chains.lead_of(pup))
}

pub fn Story.fetch(edit self, pup: Pup) {
  claim tows_in_order(old @chains, @chains, pup)
  claim brings_home(old @chains, @chains, pup)
  claim owes_close_up(old self, self, (old @chains).lead_of(pup))

  var next = @chains
  next.fetch(pup)
  @move_on_to(next, @chains.lead_of(pup))
}

fn Story.move_on_to(edit self, take next: Chains, from: Lead) {
  pups = all_pups.filter(pup => next.is_home(pup) and not @chains.is_home(pup))
  if not pups.is_empty() { @reunions.push(Reunion { pups, from }) }
  if @card is some(card) and not card.is_true(next) { @card = none }
  @chains = next
}

// If any pups have got home, they all came from the chain `from`, and one close-up of just those
// pups has joined the queue. Otherwise the queue is as it was.
spec fn owes_close_up(before: Story, after: Story, from: Lead) -> Bool {
  arrived = all_pups.filter(pup => after.chains.is_home(pup) and not before.chains.is_home(pup))
  if arrived.is_empty() { return after.reunions == before.reunions }
  after.reunions.last() is some(reunion)
    and after.reunions == before.reunions + [reunion]
    and reunion.pups == arrived
    and reunion.from == from
    and every pup in arrived { before.chains.lead_of(pup) == from }
}
