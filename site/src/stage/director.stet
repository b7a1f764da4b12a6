// The comic timing: which card comes next, and how long cards and close-ups stay on the screen.
import /site/src/rules/cards { Card, Sighting, Tally }
import /site/src/rules/cast { Pup, family_of }
import /site/src/rules/scenes { Scene }
import ./party { Party }

// A mother stares at us for this long before her card comes up.
const double_take = 0.7

pub data Director {
  card_age: F64 = 0.0,
  // How far the house lights have gone down for a run of cards, from 0 to 1.
  dimness: F64 = 0.0,
  // How far the first close-up in the queue has got, from 0 to 1.
  close_up_progress: F64 = 0.0,
  // Pups that have grabbed something and haven't had a card about it, with the latest last.
  newsworthy: List<Pup> = [],
  owes_ending: Bool = false,
  // The scenes on the program that have happened so far.
  filmed: Set<Scene> = Set(),
}

// Ticks off whatever is happening now.
pub fn take_notes(edit party: Party) {
  claim is_every_scene_ticked(party)
  claim every scene in Scene.all {
    if party.director.filmed.has(scene) {
      (old party.director.filmed).has(scene) or scene.is_happening(party.story)
    }
  }

  for scene in Scene.all {
    if scene.is_happening(party.story) { party.director.filmed.add(scene) }
  }
}

pub spec fn is_every_scene_ticked(party: Party) -> Bool {
  every scene in Scene.all {
    if scene.is_happening(party.story) { party.director.filmed.has(scene) }
  }
}

pub fn step(edit party: Party, seconds: F64) {
  claim identical(party.story.chains, old party.story.chains)

  // Only the oldest close-up can end, and then the next starts from its beginning.
  spec owed = old party.story.reunions
  claim party.story.reunions == owed
    or (not owed.is_empty()
      and party.story.reunions == owed[1..]
      and party.director.close_up_progress == 0.0)

  // A calamity's card stays up for three seconds, and one that's owed is the next to go up.
  spec was_up = old party.story.card
  spec untold = old party.story.calamities.untold
  spec age = old party.director.card_age + seconds
  claim if was_up is some(:blame(_)) and age <= 3.0 {
    party.story.card == was_up
      and party.story.calamities.untold == untold
      and party.director.card_age == age
  }

  claim if untold.first() is some(team) {
    (was_up is not none and party.story.card == was_up and party.story.calamities.untold == untold)
      or (party.story.card == :blame(team)
        and party.story.calamities.untold == untold[1..]
        and party.director.card_age == 0.0)
  }

  take_notes(edit party)
  run_close_up(edit party, seconds)
  party.director.newsworthy.retain(pup => not party.story.chains.is_home(pup))
  party.director.card_age += seconds
  if copy party.story.card is some(card) and party.director.card_age > reading_time(party, card) {
    party.story.take_card_down()
    if card is :count(tally) { party.mother(tally.family).feel(:fetching) }
  }

  if party.story.card is none and next_card(party) is some(card) { put_up(edit party, card) }
  dimmer = min(party.director.dimness + seconds * 3.0, 1.0)
  party.director.dimness = if party.story.card is none { 0.0 } else { dimmer }
}

fn run_close_up(edit party: Party, seconds: F64) {
  if party.story.reunions.is_empty() { return }
  party.director.owes_ending = true

  // A long queue becomes a montage, or close-ups would fall minutes behind their reunions.
  length = (6.4 / F64(party.story.reunions.size)).clamp(0.9, 3.2)
  party.director.close_up_progress += seconds / length
  if party.director.close_up_progress < 1.0 { return }
  party.director.close_up_progress = 0.0
  party.story.finish_close_up()
}

// Cards go by faster while a mother is waiting for hers, but a calamity's is never hurried.
fn reading_time(party: Party, card: Card) -> F64 {
  if card is :blame(_) { return 3.0 }
  if party.mothers.all(mother => mother.mood != :puzzled) { return 3.2 }
  if card is :count(_) { 2.4 } else { 2.0 }
}

fn next_card(party: Party) -> Card? {
  if party.story.calamities.untold.first() is some(team) { return :blame(team) }
  chains = party.story.chains
  waiting = party.mothers.filter(mother => mother.mood == :puzzled)
  if waiting.max_by(mother => mother.mood_age) is some(mother) {
    if mother.mood_age < double_take { return none }
    return :count(Tally.of(chains, mother.family))
  }

  // We aren't told where a pup has gone until its mother has missed it.
  missed =
    party.director.newsworthy.last_where(pup => party.mother(family_of(pup)).mood != :oblivious)
  if missed is some(pup) { return :news(Sighting.of(chains, pup)) }
  is_over = chains.stray_count() == 0 and party.story.reunions.is_empty()
  if is_over and party.director.owes_ending { :all_home } else { none }
}

fn put_up(edit party: Party, card: Card) {
  if not party.story.show(card) { return }
  party.director.card_age = 0.0
  match card {
    :count(tally) => party.mother(tally.family).feel(:counting)
    :news(sighting) => party.director.newsworthy.retain(pup => pup != sighting.pup)
    :blame(_) => return
    :all_home => party.director.owes_ending = false
  }
}
