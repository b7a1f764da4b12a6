import math
import /site/src/rules/roll_call { ada, amos, flo, walter, wren }
import ./rehearsal { drop_at, expect_everyone_safe }

test "undisturbed families stroll about safely, nose to tail" {
  var party = Party(each(1, 2))
  for _ in 0..2400 {
    party.advance(0.025)
    expect_everyone_safe(party)
    expect party.pups[ada].nose.distance_to(party.mother(:acorn).body.rump) < 1.0
    expect party.pups[wren].nose.distance_to(party.pups[walter].rump) < 1.0
  }

  expect party.story.chains.stray_count() == 0 and party.story.card is none
  expect party.mothers.all(mother => mother.body.travelled > 2000.0)
}

test "every prop's tip stays low enough for a pup to reach" {
  var party = Party(1)
  for _ in 0..600 {
    party.advance(0.1)
    expect party.cords.all(cord => cord.tip().y < 30.0)
  }
}

fn shoe_over(party: Party, pup: Pup) -> Shoe? {
  nose = party.pups[pup].nose
  party.feet().first_where(
    shoe => (shoe.place.x - nose.x).abs() < 150.0 and (shoe.place.z - nose.z).abs() < 35.0
  )
}

test "a pup that sneezes under a shoe doesn't hop into the sole" {
  var party = Party(1)
  party.pups[amos] = Body(party.feet()[1].place.flat(), Point { z: 1.0 }, pup_length)
  strays.sneeze(edit party, amos)
  party.advance(0.25)
  expect party.pups[amos].nose.y > 80.0
  expect shoe_over(party, amos) is some(shoe) and shoe.place.y > party.pups[amos].nose.y
}

test "a lace goes up with a shoe that's waiting for a shrew" {
  var party = Party(1)
  party.advance(1.3)
  expect party.feet()[0].place.y < 1.0
  drop_at(edit party, amos, party.feet()[0].place)
  party.advance(0.025)
  expect party.cords[Int(Prop.grooms_lace)].knot().y.is_near(70.0 + 112.0, 1.0)
}

// Otherwise a dancer would have to step right over it whenever it had riders.
test "a balloon never drifts among the dancers" {
  var party = Party(1)
  balloon = each(Prop.all.filter(props.is_balloon))
  for tick in 0..20_000 {
    time = F64(tick) * 0.1
    party.dancers = dancers_at(time)
    party.cords[Int(balloon)].swing(party.dancers, time, 0.1)
    for shoe in party.feet() {
      gap = shoe.place - party.cords[Int(balloon)].knot()
      expect gap.x.abs() > 200.0 or gap.z.abs() > 65.0
    }
  }
}

test "nobody dances through the pups on a balloon" {
  var party = Party(1)
  party.advance(35.0)
  drop_at(edit party, flo, party.end_of(:prop(:striped_balloon)))
  for _ in 0..200 {
    party.advance(0.025)
    expect shoe_over(party, flo) is none
  }

  expect party.pups[flo].nose.y > 200.0
}

test "every family is still on the move when the film has run by itself for five minutes" {
  var party = Party(0)
  party.advance(300.0)
  before = copy party.mothers
  party.advance(20.0)
  for index, mother in party.mothers {
    expect mother.body.travelled - before[index].body.travelled > 600.0
  }
}

// Lines a family up behind its mother, who is facing along `course`.
fn line_up(edit party: Party, family: Family, spot: Point, course: F64) {
  heading = space.bearing(course)
  party.mother(family).body = Body(spot, heading, mother_length)
  party.mother(family).course = course
  for index, pup in family.litter() {
    nose = spot - heading * (mother_length + pup_length * F64(index))
    party.pups[pup] = Body(nose, heading, pup_length)
  }
}

test "families that pile up against any edge of the floor all get away, and across it" (
  direction: u8,
  pile: List<(Family, i8)>,
) {
  set_time_limit(5m)
  var party = Party(1)
  course = F64(direction) / 256.0 * math.tau
  edge = (Point { z: 300.0 } + space.bearing(course) * 1300.0).in_bounds()
  for (family, offset) in pile {
    line_up(edit party, family, (edge + Point { x: F64(offset) / 2.0 }).in_bounds(), course)
  }

  before = copy party.mothers
  party.advance(15.0)
  for mother in party.mothers { expect mother.body.travelled > 450.0 }

  // A mother picks a new goal only once she has got across to the last.
  while before.any(mother => party.mother(mother.family).goal == mother.goal) {
    party.advance(1.0)
    expect party.time < 120.0
  }
}
