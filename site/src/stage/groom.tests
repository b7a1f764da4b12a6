import /site/src/rules/roll_call { ada, wren }
import ./continuity { Shoot, fresh_film }
import ./feathers
import ./strays

fn shoes_of(shoot: Shoot) -> List<Shoe> { shoot.party.dancers[0].shoes }

test "wherever the groom is, his shoe comes off, he hops about in his sock, and he gets it back on" {
  var shoot = fresh_film()
  shoot.party.advance(F64(each(0..8)) * 6.7)
  shoot.bring_about(:shoe, [ada])
  var hops = 0, furthest = 0.0
  for _ in 0..400 {
    before = shoes_of(shoot)
    shoot.roll(1)
    now = shoes_of(shoot)
    for foot in 0..2 {
      expect (now[foot].place - before[foot].place).flat().length() < 30.0
    }

    if now.size < 3 { continue }
    expect now[0].footwear is :empty(_) and now[2].footwear == :sock
    if before[1].place.y < 110.0 <= now[1].place.y { hops += 1 }
    furthest = max(furthest, now[0].place.distance_to(now[2].place))
  }

  expect hops >= 8 and furthest > 300.0
  expect shoes_of(shoot).map(shoe => shoe.footwear) == [:worn, :worn]
}

test "a pup that's kept under the lost shoe or either foot isn't hurt, and doesn't delay him" {
  var shoot = fresh_film()
  strays.sneeze(edit shoot.party, wren)
  feathers.offer_feather(edit shoot.party, wren, :moved(clearing))
  shoot.bring_about(:shoe, [ada])
  foot = each(0..3)
  var steps_under = 0
  while shoes_of(shoot).size == 3 {
    place = shoes_of(shoot)[foot].place.flat()
    feathers.offer_feather(edit shoot.party, wren, :moved(place))
    if shoot.party.pups[wren].nose.distance_to(place) < 40.0 { steps_under += 1 }
    shoot.roll(1)
  }

  expect steps_under > 40 and shoot.party.time < 10.0
}
