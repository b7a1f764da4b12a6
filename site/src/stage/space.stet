// The ballroom's geometry. A pup is 43 units long, and speeds are in units a second.

// x runs to the right from the middle of the picture, y up from the floor, and z away from us.
pub data Point { x: F64 = 0.0, y: F64 = 0.0, z: F64 = 0.0 }
pub Point is vector

pub const floor_depth = 1500.0

pub fn Point.length(self) -> F64 { (@x * @x + @y * @y + @z * @z).sqrt() }
pub fn Point.distance_to(self, other: Point) -> F64 { (other - self).length() }
pub fn Point.at_height(self, y: F64) -> Point { Point { ..self, y } }
pub fn Point.flat(self) -> Point { @at_height(0.0) }
pub fn Point.mix(self, other: Point, share: F64) -> Point { self + (other - self) * share }

pub fn Point.with_length(self, length: F64) -> Point {
  if @length() < 1e-9 { Point { x: length } } else { self * (length / @length()) }
}

pub fn Point.toward(self, goal: Point, step: F64) -> Point {
  if @distance_to(goal) <= step { goal } else { self + (goal - self).with_length(step) }
}

// A direction along the floor.
pub fn bearing(angle: F64) -> Point { Point { x: angle.cos(), z: angle.sin() } }
pub fn Point.angle(self) -> F64 { @z.atan2(@x) }

// The shrews' floor widens with distance, as the camera's view does, so that nobody leaves the
// picture.
pub fn half_width(z: F64) -> F64 { 540.0 + 0.675 * z }

pub fn Point.in_bounds(self, margin: F64 = 0.0) -> Point {
  z = @z.clamp(margin, floor_depth - margin)
  reach = half_width(z) - margin * 1.25
  Point { x: @x.clamp(-reach, reach), y: max(@y, 0.0), z }
}

// Goes from 0 to 1 as `share` does, but starts and stops gently.
pub fn ease(share: F64) -> F64 {
  part = share.clamp(0.0, 1.0)
  part * part * (3.0 - 2.0 * part)
}

// Goes from 0 up to 1 and back, like a jump, as `share` goes from 0 to 1.
pub fn hump(share: F64) -> F64 {
  part = share.clamp(0.0, 1.0)
  4.0 * part * (1.0 - part)
}

// Every rule about who is nearest, or near enough, is measured with this.
expect Point { x: 1.0, y: 2.0, z: 3.0 }.distance_to(Point { x: 3.0, y: -1.0, z: 9.0 }) == 7.0
