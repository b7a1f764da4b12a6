import /site/src/rules/calamities { Calamity }
import /site/src/rules/cast { Prop }
import /site/src/rules/roll_call { alfie, amos, bertie, felix, flo }
import /site/src/stage/body { Body }
import /site/src/stage/continuity { fresh_film }
import /site/src/stage/feathers { feather_of }
import /site/src/stage/rehearsal { drop_at, drop_feather }
import /site/src/stage/space { bearing }
import /site/src/stage/strays { sneeze }
import /site/src/stage/tails

test "a click on a pup that hangs from a balloon picks that pup, and not the one below" {
  var party = Party(1)
  drop_at(edit party, flo, party.end_of(:prop(:white_balloon)))
  party.advance(4.5)
  expect party.pups[felix].rump.y > 150.0
  expect pup_at(party, project(party.pups[felix].middle())) == felix
}

test "however a chain is turned or tilted, a pup is picked from its link to its middle, as drawn" (
  turn: u8,
  tilt: u8,
  depth: u8,
) {
  var party = Party(1)
  (heading, pitch) = (bearing(F64(turn) / 40.0), F64(tilt) / 163.0)
  back = (heading * pitch.cos()).at_height(pitch.sin()) * -43.0
  for pup in all_pups {
    nose = Point { y: 200.0, z: F64(depth) * 5.0 } + back * F64(pup % 3)
    party.pups[pup] = Body { nose, rump: nose + back, length: 43.0, heading }
  }

  // A chain that's seen end on has its pups on top of each other.
  pose = Pose.of(party.pups[alfie])
  if pose.back.length() < pose.size / 4.0 { return }
  for along in [0.0, 0.25, 0.5] { expect pup_at(party, pose.at(along, 0.35)) == alfie }
}

test "the tassel is clear of the dancers and the balloons, and pointing at it finds it" {
  var party = Party(1)
  sneeze(edit party, amos)
  for _ in 0..240 {
    party.advance(0.5)
    tip = party.end_of(:prop(:tassel))
    for height in [0.0, 80.0] {
      place = feather_spot(party, project(tip.at_height(height)))
      feathers.offer_feather(edit party, amos, :moved(place))
      expect tails.wanted_by(party, amos)?.lead == :prop(:tassel)
    }

    // A shoe hides what's behind it.
    for shoe in party.feet() {
      expect shoe.place.z > tip.z or (shoe.place.x - tip.x).abs() > 175.0
    }

    balloon = party.cords[Int(Prop.white_balloon)].knot()
    expect project(tip).x - project(balloon).x > 60.0 and project(tip).y > 650.0
  }
}

test "pointing at the white balloon finds its string while it's clear, too" {
  var shoot = fresh_film()
  shoot.bring_about(each(Calamity.cat, :cake), [flo, bertie])
  shoot.roll(each(10, 160))
  sneeze(edit shoot.party, amos)
  balloon = project(shoot.party.cords[Int(Prop.white_balloon)].knot()) - dot(0.0, 120.0)
  drop_feather(edit shoot.party, amos, feather_spot(shoot.party, balloon))
  expect feather_of(shoot.party, amos) == :riding(:prop(:white_balloon))
}
