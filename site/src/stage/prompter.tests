// A plain model of the calamities and their cards, written from README.md, which follows the film a
// step at a time and objects if the two differ. There are 40 steps to a second.
import /site/src/rules/calamities { Calamity, Team }
import /site/src/rules/cast { Family, Prop, all_pups }
import /site/src/rules/scenes { Scene }
import /site/src/rules/wording
import ./party { Party }

const marks: List<(Calamity, Prop, Int, Scene)> = [
  (:shoe, :grooms_lace, 5, :lost_shoe), (:lights, :white_streamer, 6, :blackout),
  (:cat, :cats_tail, 7, :stampede), (:cake, :tassel, 10, :fallen_cake),
]

data Cue { steps: Int = 0, culprits: Team? = none, is_spent: Bool = false, has_run: Bool = false }

pub data Prompter {
  cues: List<Cue> = List.filled(4, Cue {}),
  owed: List<Team> = [],
  card_steps: Int = 0,
  // The words of each calamity's card so far, of every other card, and of each close-up.
  blames: List<Text> = [],
  other_cards: List<Text> = [],
  close_ups: List<Text> = [],
}

pub fn Prompter.follow(edit self, before: Party, now: Party) {
  for index in 0..marks.size { @follow_prop(index, before, now) }
  @follow_cards(before, now)
  if now.story.reunions.first() is some(reunion) {
    is_new = before.story.reunions.is_empty() or now.director.close_up_progress == 0.0
    if is_new { @close_ups.push(wording.of_reunion(reunion)) }
  }
}

fn Prompter.follow_prop(edit self, index: Int, before: Party, now: Party) {
  (calamity, prop, mark, scene) = marks[index]
  pups = all_pups.filter(pup => before.story.chains.lead_of(pup) == :prop(prop))
  mothers =
    Family.all.filter(family => pups.any(pup => before.mother(family).mood == :tugging(pup)))
  is_running = now.story.calamities.is_running(calamity)
  has_run = is_running or @cues[index].has_run
  expect now.director.filmed.has(scene) == has_run
  if is_running {
    expect pups.all(pup => now.story.chains.grip(pup) == before.story.chains.grip(pup))
  }

  edit cue = @cues[index]
  cue.steps += 1
  if cue.culprits is not none {
    expect cue.steps < 400
    if is_running { return }
    if cue.culprits.take() is some(culprits) { @owed.push(culprits) }
    cue.is_spent = true
  }

  if cue.is_spent or pups.size + 2 * mothers.size < mark { cue.steps = 0 }
  if pups.is_empty() { cue.is_spent = false }
  expect is_running == (cue.steps == 40)
  if is_running {
    cue = Cue { culprits: Team { calamity, pups: pups.size, mothers }, has_run }
  }
}

fn Prompter.follow_cards(edit self, before: Party, now: Party) {
  @card_steps += 1
  is_same = now.story.card == before.story.card and now.director.card_age > 0.0
  if before.story.card is some(:blame(_)) {
    expect if is_same { @card_steps <= 120 } else { @card_steps >= 120 }
  }

  card = now.story.card else {
    expect @owed.is_empty()
    return
  }

  if is_same { return }
  @card_steps = 0
  words = wording.of_card(card).together()
  if @owed.is_empty() {
    expect card is not :blame(_)
    @other_cards.push(words)
  } else {
    expect card == :blame(@owed.remove(0))
    @blames.push(words)
  }
}
