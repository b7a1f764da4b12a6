import /site/src/rules/roll_call { ada, bertie, cecil, flo }
import /site/src/stage/continuity { fresh_film }
import /site/src/stage/rehearsal { drop_at }
import /site/src/stage/space { Point }
import /site/src/stage/strays

test "every shrew is drawn once and in the frame, whether it's flying, waltzing or loose" {
  var party = Party(1)
  drop_at(edit party, ada, party.end_of(:prop(:white_balloon)))
  drop_at(edit party, bertie, Point { x: -1300.0, z: 1400.0 })
  party.advance(4.5)
  strays.sneeze(edit party, cecil)
  expect party.pups[ada].nose.y > 200.0 and party.story.chains.lead_of(bertie) is :waltz(_)

  drawn = figures(party).map(((_, figure)) => figure)
  for pup in all_pups { expect drawn.count(figure => figure == :pup(pup)) == 1 }
  for family in Family.all { expect drawn.count(figure => figure == :mother(family)) == 1 }
  for body in party.bodies() {
    nose = Pose.of(body).nose
    expect 0.0 < nose.x < 1600.0 and 0.0 < nose.y < 900.0
    expect (nose - camera.project(body.nose)).length() < 25.0
  }
}

test "the white balloon clears before the cat leaps or the cake falls, and fades back afterwards" {
  var shoot = fresh_film()
  calamity = each(Calamity.all)
  expect balloon_clearness(shoot.party) == 0.0
  shoot.bring_about(calamity, [flo, bertie])
  while shoot.party.story.calamities.age(calamity) is some(age) {
    clearness = balloon_clearness(shoot.party)
    match calamity {
      :cat => expect clearness == 1.0 or age > 8.1
      :cake => expect clearness == 1.0 or not (2.0 < age < 8.0)
      :shoe | :lights => expect clearness == 0.0
    }

    shoot.roll(1)
    expect balloon_clearness(shoot.party).is_near(clearness, 0.1)
  }

  expect balloon_clearness(shoot.party) == 0.0
}
