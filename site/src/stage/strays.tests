import /site/src/rules/cast { Family, Prop }
import /site/src/rules/chains { Grip }
import /site/src/rules/roll_call {
  agnes, alfie, amos, archie, bunty, fay, felix, fern, fitz, flo, freddie,
}
import ./rehearsal { drop_at }

test "a loose pup takes the prop that it lands beside, and its followers come too" {
  prop = each(Prop.all)
  var party = Party(1)
  drop_at(edit party, agnes, party.end_of(:prop(prop)).flat())
  party.advance(1.0)
  expect party.story.chains.line(:prop(prop)) == [agnes, archie, amos]
  expect party.pups[agnes].nose.distance_to(party.cords[Int(prop)].tip()) < 5.0
}

test "a loose pup takes the end of the wrong family" {
  var party = Party(1)
  drop_at(edit party, amos, party.pups[bunty].rump)
  party.advance(0.1)
  expect party.story.chains.grip(amos) == :pup(bunty)
}

// The tails that nobody is holding in the opening shot, apart from the Acorns'.
fn opening_tails(party: Party) -> List<(Grip, Point)> {
  youngest = Family.all[1..].filter_map(family => family.litter().last())
  youngest.map(pup => (Grip.pup(pup), party.pups[pup].rump))
    + party.cords.map(cord => (Grip.prop(cord.prop), cord.tip()))
}

test "if the room stands still, a pup runs to the nearest tail from anywhere on the floor" {
  opening = Party(1)
  tails = opening_tails(opening)
  var taken = Set<Grip>()
  for across in -15..=15 {
    for back in 0..=20 {
      var party = copy opening
      spot = Point { x: F64(across) * 75.0, z: F64(back) * 75.0 }.in_bounds()
      drop_at(edit party, amos, spot)
      for _ in 0..160 { step(edit party, 0.025) }
      (nearest, tip) = tails.sorted_by(tail => tail.1.distance_to(spot))[0]
      expect party.story.chains.grip(amos) == nearest
        and party.pups[amos].nose.distance_to(tip) < 24.0
      taken.add(nearest)
    }
  }

  expect taken.size == tails.size
}

test "the end of another loose chain is a tail too" {
  var party = Party(1)
  drop_at(edit party, amos, Point { x: -1300.0, z: 1400.0 })
  drop_at(edit party, bunty, Point { x: -1350.0, z: 1400.0 })
  party.advance(0.1)
  expect party.story.chains.grip(amos) == :pup(bunty)
}

test "a pup doesn't go straight back to the tail that it let go of" {
  var party = Party(1)
  drop_at(edit party, amos, party.pups[archie].rump)
  party.advance(2.0)
  expect party.story.chains.grip(amos) != :nothing and not party.story.chains.is_home(amos)
}

test "a balloon lifts a whole chain off the floor" {
  var party = Party(1)
  drop_at(edit party, agnes, party.end_of(:prop(:white_balloon)))
  party.advance(4.0)
  expect party.pups[amos].rump.y > 60.0
}

test "a chain that's nearest to its own end waltzes, each a tail’s length from the next" {
  var party = Party(1)
  drop_at(edit party, alfie, Point { x: -1300.0, z: 1400.0 })
  party.advance(2.0)
  expect party.story.chains.grip(alfie) == :pup(amos)
  for (pup, ahead) in [(alfie, amos), (agnes, alfie), (archie, agnes), (amos, archie)] {
    expect party.pups[pup].nose.distance_to(party.pups[ahead].rump).is_near(52.0, 5.0)
    expect party.pups[pup].nose.distance_to(party.waltzes.values()[0].middle).is_near(61.0, 3.0)
  }
}

test "two pups are too few to start a waltz" {
  var party = Party(1)
  drop_at(edit party, archie, Point { x: -1300.0, z: 1400.0 })
  party.advance(3.0)
  expect party.story.chains.lead_of(archie) is :mother(_) | :prop(_)
}

test "three are enough, but a waltz that's sneezed apart doesn't just close up again" {
  var party = Party(1)
  drop_at(edit party, agnes, Point { x: -1300.0, z: 1400.0 })
  party.advance(1.0)
  expect party.story.chains.grip(agnes) == :pup(amos)
  sneeze(edit party, archie)
  while party.story.chains.grip(archie) == :nothing { party.advance(0.025) }
  expect party.story.chains.lead_of(archie) is :mother(_) | :prop(_)
}

test "sneezes in midair can't juggle a chain out of the picture" {
  var party = Party(0)
  for pup in each<List<Pup>>(
    [alfie, agnes, agnes, agnes, agnes, agnes, agnes, agnes],
    [flo, felix, fern, freddie, fay, fitz],
  ) {
    sneeze(edit party, pup)
    party.advance(0.15)
    expect party.pups.all(body => body.nose.y < 200.0)
  }
}
