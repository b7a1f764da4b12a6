import /site/src/stage/rehearsal { drop_at }

test "a click on a pup that hangs from a balloon picks that pup, and not the one below" {
  var party = Party(1)
  drop_at(edit party, 16, party.end_of(:prop(:white_balloon)))
  party.advance(4.5)
  expect party.pups[17].rump.y > 150.0
  expect pup_at(party, project(party.pups[17].middle())) == 17
}
