import /site/src/rules/chains { Grip }
import /site/src/rules/roll_call {
  agnes, alfie, amos, archie, bunty, fay, felix, fern, fitz, flo, freddie, wren,
}
import ./rehearsal { drop_at, drop_feather }

test "a loose pup takes the prop that it lands beside, and its followers come too" {
  prop = each(Prop.all)
  var party = Party(1)
  drop_at(edit party, agnes, party.end_of(:prop(prop)).flat())
  party.advance(1.0)
  expect party.story.chains.line(:prop(prop)) == [agnes, archie, amos]
  expect party.pups[agnes].nose.distance_to(party.cords[Int(prop)].tip()) < 5.0
}

test "a loose pup takes the end of the wrong family" {
  var party = Party(1)
  drop_at(edit party, amos, party.pups[bunty].rump)
  party.advance(0.1)
  expect party.story.chains.grip(amos) == :pup(bunty)
}

// The tails that nobody is holding in the opening shot, apart from the Acorns'.
fn opening_tails(party: Party) -> List<(Grip, Point)> {
  youngest = Family.all[1..].filter_map(family => family.litter().last())
  youngest.map(pup => (Grip.pup(pup), party.pups[pup].rump))
    + party.cords.map(cord => (Grip.prop(cord.prop), cord.tip()))
}

test "if the room stands still, a pup runs to the nearest tail from anywhere on the floor" {
  opening = Party(1)
  tails = opening_tails(opening)
  var taken = Set<Grip>()
  for across in -15..=15 {
    for back in 0..=20 {
      var party = copy opening
      spot = Point { x: F64(across) * 75.0, z: F64(back) * 75.0 }.in_bounds()
      drop_at(edit party, amos, spot)
      for _ in 0..160 { step(edit party, 0.025) }
      (nearest, tip) = tails.sorted_by(tail => tail.1.distance_to(spot))[0]
      expect party.story.chains.grip(amos) == nearest
        and party.pups[amos].nose.distance_to(tip) < 24.0
      taken.add(nearest)
    }
  }

  expect taken.size == tails.size
}

test "a pup passes over the end of a chain that dangles right above it" {
  var party = Party(1)
  drop_at(edit party, agnes, party.end_of(:prop(:white_balloon)))
  party.advance(1.0)
  while party.pups[amos].rump.y < 62.0 { party.advance(0.025) }
  drop_at(edit party, wren, party.pups[amos].rump.flat())
  expect tails_for(party, wren).all(tail => tail.lead != :prop(:white_balloon))
  party.advance(2.0)
  expect party.story.chains.grip(wren) != :nothing
  expect party.story.chains.line(:prop(:white_balloon)) == [agnes, archie, amos]
}

test "the end of another loose chain is a tail too" {
  var party = Party(1)
  drop_at(edit party, amos, Point { x: -1300.0, z: 1400.0 })
  drop_at(edit party, bunty, Point { x: -1350.0, z: 1400.0 })
  party.advance(0.1)
  expect party.story.chains.grip(amos) == :pup(bunty)
}

test "a pup doesn't go straight back to the tail that it let go of" {
  var party = Party(1)
  drop_at(edit party, amos, party.pups[archie].rump)
  party.advance(2.0)
  expect party.story.chains.grip(amos) != :nothing and not party.story.chains.is_home(amos)
}

test "nor does it after a click that lasted a few frames" {
  var party = Party(1)
  drop_at(edit party, amos, party.pups[archie].rump)
  offer_feather(edit party, amos, :resting(party.pups[archie].rump))
  party.advance(0.1)
  let_go(edit party, amos)
  party.advance(2.0)
  expect party.story.chains.grip(amos) != :nothing and not party.story.chains.is_home(amos)
}

test "a balloon lifts a whole chain off the floor" {
  var party = Party(1)
  drop_at(edit party, agnes, party.end_of(:prop(:white_balloon)))
  party.advance(4.0)
  expect party.pups[amos].rump.y > 60.0
}

test "a chain that's nearest to its own end waltzes, each a tail’s length from the next" {
  var party = Party(1)
  drop_at(edit party, alfie, Point { x: -1300.0, z: 1400.0 })
  party.advance(2.0)
  expect party.story.chains.grip(alfie) == :pup(amos)
  for (pup, ahead) in [(alfie, amos), (agnes, alfie), (archie, agnes), (amos, archie)] {
    expect party.pups[pup].nose.distance_to(party.pups[ahead].rump).is_near(52.0, 5.0)
    expect party.pups[pup].nose.distance_to(party.waltzes.values()[0].middle).is_near(61.0, 3.0)
  }
}

test "two pups are too few to start a waltz" {
  var party = Party(1)
  drop_at(edit party, archie, Point { x: -1300.0, z: 1400.0 })
  party.advance(3.0)
  expect party.story.chains.lead_of(archie) is :mother(_) | :prop(_)
}

test "three are enough, but a waltz that's sneezed apart doesn't just close up again" {
  var party = Party(1)
  drop_at(edit party, agnes, Point { x: -1300.0, z: 1400.0 })
  party.advance(1.0)
  expect party.story.chains.grip(agnes) == :pup(amos)
  sneeze(edit party, archie)
  while party.story.chains.grip(archie) == :nothing { party.advance(0.025) }
  expect party.story.chains.lead_of(archie) is :mother(_) | :prop(_)
}

test "sneezes in midair can't juggle a chain out of the picture" {
  var party = Party(0)
  for pup in each<List<Pup>>(
    [alfie, agnes, agnes, agnes, agnes, agnes, agnes, agnes],
    [flo, felix, fern, freddie, fay, fitz],
  ) {
    sneeze(edit party, pup)
    party.advance(0.15)
    expect party.pups.all(body => body.nose.y < 200.0)
  }
}

test "a pup follows the feather past every tail, and takes the one where it's dropped" {
  var party = Party(1)
  sneeze(edit party, amos)
  offer_feather(edit party, amos, :moved(Point { x: -700.0, z: 700.0 }))
  party.advance(12.0)
  expect party.story.chains.grip(amos) == :nothing
  drop_feather(edit party, amos, party.end_of(:prop(:cats_tail)))
  party.advance(1.0)
  expect party.story.chains.grip(amos) == :prop(:cats_tail)
}

test "the feather can lead a pup back to its own mother, which is a reunion too" {
  var party = Party(1)
  drop_at(edit party, amos, party.pups[archie].rump)
  drop_feather(edit party, amos, party.pups[archie].rump)
  party.advance(0.3)
  expect party.story.chains.grip(amos) == :pup(archie) and party.story.reunions.size == 1
}

// While the feather is held, the picture rings the tail that's wanted.
test "the tail that's wanted is the one by the feather, before the pup has got there" {
  var party = Party(1)
  sneeze(edit party, amos)
  offer_feather(edit party, amos, :moved(party.end_of(:prop(:cats_tail))))
  expect wanted_by(party, amos)?.lead == :prop(:cats_tail)
}

test "and it's Mother's, when the pup is being led back to her" {
  var party = Party(1)
  sneeze(edit party, amos)
  offer_feather(edit party, amos, :moved(party.pups[archie].rump))
  expect wanted_by(party, amos)?.lead == :mother(:acorn)
}

test "in a still room, a lone pup takes the tail that it wanted, wherever and whenever it's let go" (
  across: i8,
  back: u8,
  steps_held: u8,
) {
  var party = Party(1)
  place = Point { x: F64(across) * 8.0, z: F64(back) * 4.0 }.in_bounds()
  sneeze(edit party, amos)
  offer_feather(edit party, amos, :moved(place))
  for _ in 0..steps_held { step(edit party, 0.025) }
  wanted = wanted_by(party, amos) else panic("there's always a tail")

  drop_feather(edit party, amos, place)
  for _ in 0..400 { step(edit party, 0.025) }
  expect party.story.chains.lead_of(amos) == wanted.lead
}
