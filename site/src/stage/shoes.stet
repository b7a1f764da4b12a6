// Why nobody gets trodden on. Shrews edge away from shoes, and a shoe waits above any that haven't.
import ./space { Point }

// A sole reaches this far from its middle, and no shrew stands taller than the headroom.
const sole_reach = Point { x: 175.0, z: 40.0 }
const headroom = 70.0

// A lace is tied this far above the sole.
pub const eyelet_height = 112.0

// An empty shoe has no foot in it, and has turned `spin` radians about its eyelet.
pub type Footwear = worn | empty(spin: F64) | sock

pub data Shoe {
  // The middle of the sole, and where that comes down next.
  place: Point,
  landing: Point,
  // From -1 for left to 1 for right.
  facing: F64 = 1.0,
  // From 0 for flat to 1 for tiptoe. Below 0, the toe is up.
  heel_lift: F64 = 0.0,
  footwear: Footwear = :worn,
}

// Raises the shoe as far as it takes to clear everyone.
pub fn Shoe.mind(edit self, shrews: [Point]) {
  claim every shrew in shrews { spares(self, shrew) }

  for shrew in shrews {
    needed = clearance(shrew.x - @place.x, shrew.z - @place.z, shrew.y + headroom)
    if @place.y < needed { @place.y = needed }
  }
}

// The limits are written out again, so that a slip in a constant breaks the proof.
pub spec fn spares(shoe: Shoe, shrew: Point) -> Bool {
  is_in_line = (shrew.x - shoe.place.x).abs() <= 175.0 and (shrew.z - shoe.place.z).abs() <= 40.0
  not (is_in_line and shoe.place.y < shrew.y + 70.0)
}

// A shoe starts to rise just before a shrew gets under it, so that it doesn't jerk.
fn clearance(dx: F64, dz: F64, height: F64) -> F64 {
  if dx.abs() <= sole_reach.x and dz.abs() <= sole_reach.z { return height }
  gap = max(dx.abs() - sole_reach.x, dz.abs() - sole_reach.z)
  height * (1.0 - gap / 24.0)
}

// The velocity at which a shrew at `point` edges away from where shoes are landing. It's less than
// a run, so a shoe can never keep a mother from her pup.
pub fn dodge(shoes: [Shoe], point: Point) -> Point {
  var push = Point {}
  for shoe in shoes {
    away = Point { x: (point.x - shoe.landing.x) / 270.0, z: (point.z - shoe.landing.z) / 125.0 }
    nearness = 1.0 - away.length()
    if nearness > 0.0 {
      push += Point { ..away, x: away.x * 0.5 }.with_length(nearness * 700.0)
    }
  }

  Point {}.toward(push, 170.0)
}

test "a shoe rises for a shrew that's under its toe, but not for one that's beside it" {
  var shoe = Shoe { place: Point {}, landing: Point {} }
  shoe.mind([Point { x: 170.0, z: 80.0 }])
  expect shoe.place.y == 0.0
  shoe.mind([Point { x: 170.0, z: 30.0 }, Point { x: 900.0 }])
  expect shoe.place.y == 70.0
}

test "a shrew edges away from a shoe only when it's near" {
  shoe = Shoe { place: Point {}, landing: Point {} }
  expect dodge([shoe], Point { z: -50.0 }).z < -100.0
  expect dodge([shoe], Point { z: 200.0 }) == Point {}
}
