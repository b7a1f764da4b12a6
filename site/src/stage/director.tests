import /site/src/rules/roll_call { ada, posy, tilly, wilf }
import ./strays

test "a backlog of forty-eight reunions is all shown, in order, within a minute" {
  var party = Party(8)
  for pup in reverse cast.all_pups { strays.sneeze(edit party, pup) }
  for pup in cast.all_pups { party.story.fetch(pup) }

  var shown = List<Pup>()
  for _ in 0..600 {
    if party.story.reunions.first() is some(reunion) and not shown.has(reunion.pups[0]) {
      shown.extend(reunion.pups)
    }

    party.advance(0.1)
  }

  expect shown == cast.all_pups and party.story.reunions.is_empty()
}

test "a close-up runs from start to finish, for three seconds, or nearly one in a montage" {
  var party = Party(8)
  for pup in reverse cast.all_pups { strays.sneeze(edit party, pup) }
  for pup in cast.all_pups { party.story.fetch(pup) }

  var lengths = List<F64>()
  for owed in reverse 1..=48 {
    var progress = List<F64>()
    while party.story.reunions.size == owed {
      progress.push(party.director.close_up_progress)
      party.advance(0.02)
      expect party.story.card != :all_home or party.story.reunions.is_empty()
    }

    expect progress == progress.sorted() and progress.first() == 0.0
    expect progress.last() is some(last) and 0.95 < last < 1.0
    lengths.push(F64(progress.size) * 0.02)
  }

  expect lengths.all(length => length > 0.85) and lengths[47].is_near(3.2, 0.05)
}

test "a sneeze alone can complete a scene" {
  var party = Party(1)
  for family in cast.Family.all {
    expect party.director.filmed.is_empty()
    strays.sneeze(edit party, family.litter()[0])
  }

  expect party.director.filmed == Set.of([Scene.pandemonium])
}

test "so can a rescue, by making a chain of twelve" {
  var party = Party(1)
  for pup in [ada, posy, tilly, wilf] {
    strays.sneeze(edit party, pup)
    party.story.clamp(pup, if pup == ada { :prop(:silver_streamer) } else { :mother(:acorn) })
  }

  while not party.story.chains.is_home(ada) { party.advance(0.025) }
  expect party.story.chains.line(:mother(:acorn)).size == 13
  expect party.director.filmed.has(:conga)
}
