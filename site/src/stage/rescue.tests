import /site/src/rules/chains { Lead }
import /site/src/rules/roll_call { ada, agnes, alfie, amos, archie, bertie, bunty, clara, wilf }
import /site/src/rules/wording
import ./rehearsal { drop_at, drop_feather, expect_everyone_safe }
import ./strays

// Runs the film, and returns the words of each card and close-up as it appears.
fn watch(edit party: Party, seconds: Int) -> List<Text> {
  var seen = List<Text>()
  for _ in 0..seconds * 20 {
    party.advance(0.05)
    for words in [
      party.story.card.map(card => wording.of_card(card).together()),
      party.story.reunions.first().map(wording.of_reunion),
    ] {
      if words is some(shown) and not seen.has(shown) { seen.push(shown) }
    }
  }

  seen
}

test "a balloon ride is told in order, from the count to the happy ending" {
  var party = Party(1)
  drop_at(edit party, agnes, party.end_of(:prop(:white_balloon)))
  expect watch(edit party, 30) == [
    "“One, two... two?” Mrs. Acorn came with five.",
    "Agnes has the white balloon, and high hopes. Two more follow, trustingly.",
    "Mrs. Acorn got Agnes, Archie and Amos back from the white balloon.",
    "All forty-eight present and correct. For the moment.",
  ]
  expect party.story.card is none and party.cords.all(cord => cord.lift == 0.0)
}

test "a mother who gains a pup counts too" {
  var party = Party(1)
  drop_at(edit party, amos, party.pups[bunty].rump)
  seen = watch(edit party, 30)
  expect seen.has("“One, two, three, four... four?” Mrs. Acorn came with five.")
  expect seen.has(
    "“One, two, three, four, five... five?!” Mrs. Bobbin came with four. One of these is not hers."
  )
  expect seen.has("Mrs. Acorn got Amos back from Mrs. Bobbin.")
}

test "a mother carries on a few steps, and stands still for her card" {
  var party = Party(1)
  drop_at(edit party, agnes, party.end_of(:prop(:cats_tail)))
  party.advance(2.0)
  walked = party.mother(:acorn).body.travelled
  expect walked > 100.0 and party.story.card is none
  party.advance(3.0)
  expect party.story.card is some(:count(_)) and party.mother(:acorn).body.travelled < walked + 1.0
}

fn counts_among(seen: [Text]) -> List<Text> { seen.filter(words => words.contains(" came with ")) }

test "a mother who loses another on her way to the first stops to count again" {
  var party = Party(1)
  drop_at(edit party, amos, party.end_of(:prop(:cats_tail)))
  party.advance(6.5)
  expect party.mother(:acorn).mood == :fetching
  drop_at(edit party, agnes, party.end_of(:prop(:cats_tail)))
  expect counts_among(watch(edit party, 30)) == ["“One, two... two?” Mrs. Acorn came with five."]
}

test "so does one who loses a pup in the very frame that she got it back" {
  var party = Party(1)
  drop_at(edit party, agnes, party.end_of(:prop(:cats_tail)))
  while not party.story.chains.is_home(agnes) { party.advance(0.025) }
  drop_at(edit party, archie, party.end_of(:prop(:white_streamer)))
  expect counts_among(watch(edit party, 30))
    == ["“One, two, three... three?” Mrs. Acorn came with five."]
}

test "at whatever step of a rescue a pup is lost, its mother counts before she fetches anyone" {
  set_time_limit(120s)
  var party = Party(1)
  drop_at(edit party, agnes, party.pups[alfie].rump)

  // The first strays are either led straight home, or left for her to tow.
  if each(true, false) { drop_feather(edit party, agnes, party.pups[alfie].rump) }

  while party.story.card != :all_home {
    var worse = copy party
    drop_at(
      edit worse,
      party.story.chains.line(:mother(:acorn)).last() else panic("two stay"),
      party.end_of(:prop(:cats_tail)),
    )
    while worse.story.card is not some(:count(Tally { family: :acorn, .. })) {
      worse.advance(0.025)
      expect worse.mother(:acorn).mood is :oblivious | :puzzled | :counting
      expect worse.time < party.time + 6.0
    }

    party.advance(0.025)
  }
}

test "a mother whose pup is back before she has stopped doesn't count" {
  var party = Party(1)
  drop_at(edit party, amos, party.pups[archie].rump)
  drop_feather(edit party, amos, party.pups[archie].rump)
  expect watch(edit party, 15)
    == ["Mrs. Acorn got Amos back again.", "All forty-eight present and correct. For the moment."]
}

test "mothers get their cards in the order that they stopped" {
  var party = Party(1)
  for pup in [clara, ada, wilf, bertie] {
    drop_at(edit party, pup, party.end_of(:prop(:cats_tail)))
    party.advance(0.3)
  }

  expect counts_among(watch(edit party, 15)) == [
    "“... Nobody?” Mrs. Crumpet came with three.",
    "“... Nobody?” Mrs. Acorn came with five.",
    "“... Nobody?” Widow Winkle came with four.",
    "“... Nobody?” Mrs. Bobbin came with four.",
  ]
}

fn play_safely(edit party: Party, seconds: F64) {
  party.advance(seconds)
  expect_everyone_safe(party)
}

fn expect_to_sort_itself_out(edit party: Party, frame: F64) {
  deadline = party.time + 120.0
  while party.story.chains.stray_count() > 0
      or party.mothers.any(mother => mother.mood != :strolling)
      or not party.story.reunions.is_empty() {
    play_safely(edit party, frame)
    expect party.time < deadline
  }

  expect party.searches.is_empty() and party.waltzes.is_empty()
}

type Frames = Int where 0 <= it <= 90

test "after any sneezes and drags, every family sorts itself out within two minutes" (
  seed: u8,
  sneezes: List<(Pup, Frames, (i8, u8)?)>,
) {
  set_time_limit(5m)
  var party = Party(seed)
  for (pup, frames, drop) in sneezes {
    strays.sneeze(edit party, pup)
    if drop is some((across, back)) {
      place = Point { x: F64(across) * 12.0, z: F64(back) * 6.0 }.in_bounds()
      drop_feather(edit party, pup, place)
    }

    for _ in 0..frames { play_safely(edit party, 0.05) }
  }

  expect_to_sort_itself_out(edit party, 0.05)
}

test "so does a room where every link has sneezed at once, at any frame rate" {
  set_time_limit(120s)
  var party = Party(each(1, 2))
  for pup in all_pups { strays.sneeze(edit party, pup) }
  expect_to_sort_itself_out(edit party, each(0.01, 0.033, 0.2))
}

test "so does one chain of all forty-eight, whatever it's holding" {
  set_time_limit(120s)
  var party = Party(3)
  for pup in all_pups { strays.sneeze(edit party, pup) }
  own_end = party.story.chains.lead_of(ada)
  for pup in all_pups[1..] { party.story.clamp(pup, own_end) }
  party.story.clamp(
    ada,
    each(own_end, :mother(:winkle), :prop(:striped_balloon), :prop(:uncles_lace)),
  )
  expect_to_sort_itself_out(edit party, 0.05)
}

// Short sessions seldom mix the families this well, or leave several mothers chasing each other.
test "so do all forty-eight when they're shuffled into a few chains" {
  set_time_limit(120s)
  var party = Party(each(0..12))
  var pups = copy all_pups
  party.rng.shuffle(edit pups)
  for pup in pups { strays.sneeze(edit party, pup) }

  leads = [Lead.mother(:acorn), :mother(:fennel), :mother(:winkle), :prop(:white_balloon)]
  for pup in pups { party.story.clamp(pup, leads[party.rng.below(leads.size)]) }
  expect_to_sort_itself_out(edit party, 0.05)
}
