import /site/src/rules/roll_call { ada, bertie, cecil }
import /site/src/stage/rehearsal { drop_at }
import /site/src/stage/space { Point }
import /site/src/stage/strays

test "every shrew is drawn once and in the frame, whether it's flying, waltzing or loose" {
  var party = Party(1)
  drop_at(edit party, ada, party.end_of(:prop(:white_balloon)))
  drop_at(edit party, bertie, Point { x: -1300.0, z: 1400.0 })
  party.advance(4.5)
  strays.sneeze(edit party, cecil)
  expect party.pups[ada].nose.y > 200.0 and party.story.chains.lead_of(bertie) is :waltz(_)

  drawn = figures(party).map(((_, figure)) => figure)
  for pup in all_pups { expect drawn.count(figure => figure == :pup(pup)) == 1 }
  for family in Family.all { expect drawn.count(figure => figure == :mother(family)) == 1 }
  for body in party.bodies() {
    nose = Pose.of(body).nose
    expect 0.0 < nose.x < 1600.0 and 0.0 < nose.y < 900.0
    expect (nose - camera.project(body.nose)).length() < 25.0
  }
}
