import ./rehearsal { expect_everyone_safe }

test "undisturbed families stroll about safely, nose to tail" {
  var party = Party(each(1, 2))
  for _ in 0..2400 {
    party.advance(0.025)
    expect_everyone_safe(party)
    expect party.pups[0].nose.distance_to(party.mothers[0].body.rump) < 1.0
    expect party.pups[47].nose.distance_to(party.pups[46].rump) < 1.0
  }

  expect party.story.chains.stray_count() == 0 and party.story.card is none
  expect party.mothers.all(mother => mother.body.travelled > 2000.0)
}

test "every prop's tip stays low enough for a pup to reach" {
  var party = Party(1)
  for _ in 0..600 {
    party.advance(0.1)
    expect party.cords.all(cord => cord.tip().y < 30.0)
  }
}
