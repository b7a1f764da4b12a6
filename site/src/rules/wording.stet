// Puts the facts into words.
import ./calamities { Team }
import ./cards { Card, Sighting, Tally }
import ./cast { Family, Prop, Pup, family_of, name_of, pup_count }
import ./chains { Chains, Lead }
import ./story { Reunion }

// A card has one large line, and may have a smaller one below it.
pub data Words { line: Text, aside: Text = "" }

pub fn Words.together(self) -> Text { "{@line} {@aside}".trim() }

pub fn of_card(card: Card) -> Words {
  match card {
    :count(tally) => Words { line: "“{counting(tally)}”", aside: true_count(tally) }
    :news(sighting) => Words { line: headline(sighting), aside: company(sighting) }
    :blame(team) => Words { line: "{culprits(team)} {team.calamity.outcome}." }
    :all_home => Words {
      line: "All {in_words(pup_count)} present and correct.",
      aside: "For the moment.",
    }
  }
}

// This is in the past tense, since the pups may be off again by the time their close-up is shown.
pub fn of_reunion(reunion: Reunion) -> Text {
  return_from = match reunion.from {
    :mother(family) => "back from {family.mother}"
    :prop(prop) => "back from {prop.title}"
    :waltz(_) => "back from the waltz"
    :loose(_) => "back again"
  }

  "{family_of(reunion.pups[0]).mother} got {names_of(reunion.pups)} {return_from}."
}

// Says where a family's strays are, a chain at a time.
pub fn of_absentees(chains: Chains, family: Family) -> Text {
  var sentences = List<Text>()
  for lead in chains.leads() {
    pups = chains.line(lead).filter(pup => family_of(pup) == family and not chains.is_home(pup))
    if not pups.is_empty() { sentences.push("{names_of(pups)}, {whereabouts(lead)}.") }
  }

  if sentences.is_empty() { "Nobody." } else { sentences.join(" ") }
}

fn whereabouts(lead: Lead) -> Text {
  match lead {
    :mother(family) => "behind {family.mother}"
    :prop(prop) => "on {prop.title}"
    :waltz(_) => "waltzing"
    :loose(_) => "at large"
  }
}

fn counting(tally: Tally) -> Text {
  total = tally.total()
  expected = tally.family.litter().size
  if total == 0 { return "... Nobody?" }

  // The card has no room for every number of a long count.
  if total > 7 { return "One, two, three... {in_words(total)}?!" }
  numbers = capitalized(List.filled_by(total, index => in_words(index + 1)).join(", "))
  if tally.is_right() { return "{numbers}." }
  if total == expected { return "{numbers}... and who are you?" }
  "{numbers}... {in_words(total)}{if total < expected { "?" } else { "?!" }}"
}

fn true_count(tally: Tally) -> Text {
  came_with = "{tally.family.mother} came with {in_words(tally.family.litter().size)}."
  if tally.strangers == 0 { return came_with }
  if tally.total() == 1 { return "{came_with} This one is not hers." }
  verb = if tally.strangers == 1 { "is" } else { "are" }
  "{came_with} {capitalized(in_words(tally.strangers))} of these {verb} not hers."
}

fn headline(sighting: Sighting) -> Text {
  name = name_of(sighting.pup)
  match sighting.place.lead {
    :mother(family) if family == family_of(sighting.pup) => "{name} is following Mother."
    :mother(family) => "{name} is following {family.mother}, who is no relation."
    :prop(prop) if sighting.place.index > 0 => "{name} has joined the queue for {prop.title}."
    :prop(prop) => prop_headline(name, prop)
    :waltz(_) => "{name} is going round in circles. Bliss!"
    :loose(_) => "{name} is at large."
  }
}

fn prop_headline(name: Str, prop: Prop) -> Text {
  match prop {
    :grooms_lace => "{name} takes {prop.title}, to have and to hold."
    :uncles_lace | :silver_streamer => "{name} has mistaken {prop.title} for Mother."
    :brides_ribbon => "{name} is carrying {prop.title}, unasked."
    :white_streamer => "{name} has every confidence in {prop.title}."
    :white_balloon => "{name} has {prop.title}, and high hopes."
    :striped_balloon => "{name} has booked a passage on {prop.title}."
    :clockwork_mouse => "{name} is following somebody with a key in her back."
    :cats_tail => "{name} has found a real tail. It is the cat’s."
    :tassel => "{name} has {prop.title}, and hopes for cake."
  }
}

fn company(sighting: Sighting) -> Text {
  if sighting.place.lead is :waltz(_) { return "A waltz for {in_words(sighting.chain_size)}." }
  followers = sighting.chain_size - sighting.place.index - 1
  match followers {
    0 => "Nobody follows."
    1 => "One more follows, trustingly."
    else => "{capitalized(in_words(followers))} more follow, trustingly."
  }
}

// No mark is so low that one pup and its mother can reach it.
fn culprits(team: Team) -> Text {
  var names: List<Text> = ["{capitalized(in_words(team.pups))} pups"]
  for family in team.mothers { names.push(family.mother) }
  listed(names)
}

fn names_of(pups: [Pup]) -> Text { listed(pups.map(pup => "{name_of(pup)}")) }

fn listed(names: [Text]) -> Text {
  require not names.is_empty()

  last = names[names.size - 1]
  if names.size == 1 { return last }
  "{names[..names.size - 1].join(", ")} and {last}"
}

const small_numbers: List<Text> = [
  "none", "one", "two", "three", "four", "five", "six", "seven", "eight", "nine", "ten", "eleven",
  "twelve", "thirteen", "fourteen", "fifteen", "sixteen", "seventeen", "eighteen", "nineteen",
]

const tens: List<Text> = ["twenty", "thirty", "forty"]

fn in_words(number: Int) -> Text {
  require 0 <= number <= pup_count

  if number < 20 { return small_numbers[number] }
  ten = tens[number / 10 - 2]
  if number % 10 == 0 { ten } else { "{ten}-{small_numbers[number % 10]}" }
}

fn capitalized(text: Str) -> Text { text[..1].upper_ascii() + text[1..] }
