// The groom's shoe flies off, he hops after it, steps back in, and returns to his bride. The times
// are in seconds from the start.
import math { tau }
import ./dancers { Dancer }
import ./shoes { Shoe }
import ./space { Point, ease, hump }

// The shoe makes for here, where it can be seen, but no faster than the pups on it can follow.
const clearing = Point { x: -220.0, z: 450.0 }
const longest_flight = 720.0

const flight_seconds = 1.9
const hop_seconds = 0.5
const hops_end_at = 6.0
const shod_at = 6.5

// `mark` is where the dance has that shoe. It stays his first, with the lace, and while it's off
// the foot in the sock is a third.
pub fn lose_shoe(edit groom: Dancer, mark: Point, age: F64) {
  worn = copy groom.shoes[0]
  spot = mark.flat().toward(clearing, longest_flight)
  way_back = ease((age - shod_at - 0.2) / 2.2)
  flailing = ease(age / 1.2) * ease((hops_end_at - age) / 0.9)
  about = Point { x: 250.0 + 110.0 * (age * 2.1).sin(), z: 40.0 } * flailing
  groom.move_by((spot - worn.place.flat()) * (ease((age - 0.4) / 2.4) - way_back) + about)

  bounce = hump(age.floor_mod(hop_seconds) / hop_seconds)
  if age >= shod_at {
    for edit shoe in groom.shoes {
      shoe.place.y = max(shoe.place.y, 60.0 * bounce * hump(way_back))
    }

    return
  }

  hop = if age < hops_end_at { 120.0 * bounce } else { 0.0 }
  raised = ease(age / 0.4) * ease((shod_at - age) / hop_seconds)
  groom.shoes[1].place.y = max(groom.shoes[1].place.y, hop)
  var foot = Shoe { ..groom.shoes[0], footwear: :sock }
  foot.place += Point { x: 170.0 * foot.facing * flailing, z: 1.0 }
  foot.place.y = max(foot.place.y, (110.0 + 0.5 * hop) * raised)
  foot.heel_lift -= raised * (2.0 + 0.8 * (age * 9.0).sin())
  groom.shoes.push(foot)

  flown = age / flight_seconds
  height = 240.0 * hump(flown) + 35.0 * hump((age - flight_seconds) / 0.4)
  groom.shoes[0] = Shoe {
    ..worn,
    place: worn.place.mix(spot, ease(flown)) + Point { y: height },
    landing: spot,
    heel_lift: worn.heel_lift * (1.0 - raised),
    footwear: :empty(tau * ease((flown - 0.2) / 0.6)),
  }
}
