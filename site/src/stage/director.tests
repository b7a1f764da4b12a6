import ./strays

test "a backlog of forty-eight reunions is all shown, in order, within a minute" {
  var party = Party(8)
  for pup in reverse cast.all_pups { strays.sneeze(edit party, pup) }
  for pup in cast.all_pups { party.story.fetch(pup) }

  var shown = List<Pup>()
  for _ in 0..600 {
    if party.story.reunions.first() is some(reunion) and not shown.has(reunion.pups[0]) {
      shown.extend(reunion.pups)
    }

    party.advance(0.1)
  }

  expect shown == cast.all_pups and party.story.reunions.is_empty()
}
