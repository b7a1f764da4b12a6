import ./cards { Sighting, Tally }
import ./roll_call { ada, agnes, amos, archie, bunty }

test "a false card is refused" {
  var story = Story()
  _ = story.sneeze(agnes)
  expect not story.show(:all_home)
  expect not story.show(:count(Tally { family: :acorn, own: 3, strangers: 0 }))
  expect not story.show(:count(Tally { family: :acorn, own: 1, strangers: 1 }))
  expect story.card is none
}

test "a card comes down when it stops being true, and not before" {
  var story = Story()
  _ = story.sneeze(agnes)
  expect story.show(:count(Tally { family: :acorn, own: 2, strangers: 0 }))
  _ = story.sneeze(bunty)
  expect story.card is not none
  story.clamp(bunty, :mother(:acorn))
  expect story.card is none

  expect story.show(:news(Sighting.of(story.chains, bunty)))
  story.fetch(bunty)
  expect story.card is none
}

test "a close-up is owed whether a pup is fetched or finds its own way back" {
  var story = Story()
  _ = story.sneeze(archie)
  story.clamp(archie, :prop(:cats_tail))
  expect story.reunions.is_empty()
  story.fetch(archie)
  number = story.sneeze(bunty)
  story.clamp(bunty, :mother(:bobbin))
  expect story.reunions == [
    Reunion { pups: [archie, amos], from: :prop(:cats_tail) },
    Reunion { pups: [bunty], from: :loose(number) },
  ]
}

test "cards come and go without costing anyone a close-up" {
  var story = Story()
  for pup in [amos, bunty] {
    _ = story.sneeze(pup)
    story.fetch(pup)
  }

  expect story.show(:all_home)
  story.take_card_down()
  expect story.reunions.map(reunion => reunion.pups) == [[amos], [bunty]]
}

test "a calamity's card is refused unless it's owed, goes up once, and outlasts a sneeze" {
  var story = Story()
  _ = story.sneeze(ada)
  story.clamp(ada, :prop(:grooms_lace))
  culprits = Team { calamity: :shoe, pups: 5, mothers: [] }
  story.pass_time(:shoe, [], 1.0)
  expect not story.show(:blame(culprits))
  story.pass_time(:shoe, [:acorn], 10.0)
  expect not story.show(:blame(Team { ..culprits, mothers: [:acorn] }))
  expect story.show(:blame(culprits))
  _ = story.sneeze(ada)
  expect story.card == :blame(culprits) and not story.show(:blame(culprits))
}
