// Helpers for the tests of the stage.
import /site/src/rules/cast { Pup }
import ./body { Body, pup_length }
import ./feathers
import ./party { Party }
import ./space { Point }
import ./strays { sneeze }

// Everyone is in the picture, and every sole is either beside them or well above them.
pub fn expect_everyone_safe(party: Party) {
  feet = party.dancers.flat_map(dancer => dancer.shoes) + [party.cat.paws]
  for body in party.bodies() {
    for point in [body.nose, body.middle(), body.rump] {
      expect point.distance_to(point.in_bounds()) < 0.001 and point.y < 400.0
      for shoe in feet {
        gap = shoe.place - point
        expect gap.x.abs() > 175.0 or gap.z.abs() > 40.0 or shoe.place.y >= point.y + 70.0
      }
    }
  }
}

// Sneezes `pup` loose, and lays its chain out straight with its nose at `spot`.
pub fn drop_at(edit party: Party, pup: Pup, spot: Point) {
  sneeze(edit party, pup)
  lead = party.story.chains.lead_of(pup)
  party.searches[lead].flight = none
  heading = Point { x: 1.0.copysign(spot.x) }
  for index, follower in party.story.chains.line(lead) {
    party.pups[follower] = Body(spot - heading * (pup_length * F64(index)), heading, pup_length)
  }
}

// Presses a pup, and lets go at once.
pub fn click(edit party: Party, pup: Pup) {
  sneeze(edit party, pup)
  feathers.offer_feather(edit party, pup, :resting(party.pups[pup].nose))
  feathers.let_go(edit party, pup)
}

// Moves a loose pup's feather to `place`, and lets go of it there.
pub fn drop_feather(edit party: Party, pup: Pup, place: Point) {
  feathers.offer_feather(edit party, pup, :moved(place))
  feathers.let_go(edit party, pup)
}
