import ./cards { Sighting, Tally }

test "a false card is refused" {
  var story = Story()
  _ = story.sneeze(2)
  expect not story.show(:all_home)
  expect not story.show(:count(Tally { family: :acorn, own: 3, strangers: 0 }))
  expect not story.show(:count(Tally { family: :acorn, own: 1, strangers: 1 }))
  expect story.card is none
}

test "a card comes down when it stops being true, and not before" {
  var story = Story()
  _ = story.sneeze(2)
  expect story.show(:count(Tally { family: :acorn, own: 2, strangers: 0 }))
  _ = story.sneeze(8)
  expect story.card is not none
  story.clamp(8, :mother(:acorn))
  expect story.card is none

  expect story.show(:news(Sighting.of(story.chains, 8)))
  story.fetch(8)
  expect story.card is none
}

test "a close-up is owed whether a pup is fetched or finds its own way back" {
  var story = Story()
  _ = story.sneeze(3)
  story.clamp(3, :prop(:cats_tail))
  expect story.reunions.is_empty()
  story.fetch(3)
  number = story.sneeze(8)
  story.clamp(8, :mother(:bobbin))
  expect story.reunions == [
    Reunion { pups: [3, 4], from: :prop(:cats_tail) },
    Reunion { pups: [8], from: :loose(number) },
  ]
}

test "cards come and go without costing anyone a close-up" {
  var story = Story()
  for pup in [4, 8] {
    _ = story.sneeze(pup)
    story.fetch(pup)
  }

  expect story.show(:all_home)
  story.take_card_down()
  expect story.reunions.map(reunion => reunion.pups) == [[4], [8]]
}

test "a calamity's card is refused unless it's owed, goes up once, and outlasts a sneeze" {
  var story = Story()
  _ = story.sneeze(0)
  story.clamp(0, :prop(:grooms_lace))
  culprits = Team { calamity: :shoe, pups: 5, mothers: [] }
  story.pass_time(:shoe, [], 1.0)
  expect not story.show(:blame(culprits))
  story.pass_time(:shoe, [:acorn], 10.0)
  expect not story.show(:blame(Team { ..culprits, mothers: [:acorn] }))
  expect story.show(:blame(culprits))
  _ = story.sneeze(0)
  expect story.card == :blame(culprits) and not story.show(:blame(culprits))
}
