// How the dancers take a calamity: they jump, stand trembling on tiptoe, and back away from it.
import /site/src/rules/calamities { Calamities, Calamity }
import ./cat { Cat }
import ./dancers { Dancer }
import ./space { Point, ease, hump }

// Going this far to the right clears the view of the cake, and of the groom.
const retreat = Point { x: 450.0 }

// Rises from 0 to 1 in the first `ramp` seconds of a calamity, and falls again in the last.
pub fn swell(calamities: Calamities, calamity: Calamity, ramp: F64) -> F64 {
  age = calamities.age(calamity) else return 0.0
  ease(min(age, calamity.seconds - age) / ramp)
}

// How far the party is taken up with any calamity, from 0 to 1.
pub fn alarm_at(calamities: Calamities) -> F64 {
  Calamity.all.map(calamity => swell(calamities, calamity, 0.4)).max() else 0.0
}

pub fn react(edit dancer: Dancer, calamities: Calamities, cat: Cat, time: F64) {
  alarm = alarm_at(calamities)

  // They leap right over the cat.
  gap = cat.paws.place - dancer.hip
  nearness = ease((680.0 - gap.x.abs()) / 380.0) * ease((520.0 - gap.z.abs()) / 250.0)
  var jump = 280.0 * nearness * swell(calamities, :cat, 1.0)
  for calamity in Calamity.all {
    age = calamities.age(calamity) else continue
    jump = max(jump, 100.0 * hump(age / 0.7))
  }

  from_groom = if dancer.guest == :groom { 0.0 } else { swell(calamities, :shoe, 1.5) }
  away = max(from_groom, swell(calamities, :cake, 1.5))
  dancer.move_by(retreat * away)
  for foot, edit shoe in dancer.shoes {
    side = F64(foot) * 2.0 - 1.0
    patter = 45.0 * hump(away) * max(side * (time * 13.0).sin(), 0.0)
    shoe.place.y = max(shoe.place.y, max(jump, patter))
    shoe.place.x += 5.0 * alarm * side * (time * 24.0).sin()
    shoe.heel_lift += (1.0 - shoe.heel_lift) * alarm
  }
}
