// The camera on the floor, which turns points in the room into dots in the frame.
import vectors { Vec2 }
import /site/src/stage/space { Point, floor_depth }

pub const frame_width = 1600.0
pub const frame_height = 900.0

const horizon = 215.0
const lens_height = 462.0
const focal_length = 800.0
const front_scale = 1.4

pub type Dot = Vec2<F64>

pub fn dot(x: F64, y: F64) -> Dot { Dot { x, y } }

// How large one unit of the room looks at this depth.
pub fn scale_at(z: F64) -> F64 { front_scale / (1.0 + z / focal_length) }

pub fn project(point: Point) -> Dot {
  dot(frame_width / 2.0, horizon) + dot(point.x, lens_height - point.y) * scale_at(point.z)
}

// The nearest point of the shrews' floor to a dot.
pub fn floor_under(spot: Dot) -> Point {
  scale = ((spot.y - horizon) / lens_height).clamp(scale_at(floor_depth + 1.0), front_scale)
  z = (front_scale / scale - 1.0) * focal_length
  Point { x: (spot.x - frame_width / 2.0) / scale, z }.in_bounds()
}

test "the whole of the shrews' floor is in the frame" {
  corner = Point { x: each(-9000.0, 9000.0), z: each(-50.0, 700.0, 9000.0) }.in_bounds()
  seen = project(corner)
  expect 40.0 < seen.x < 1560.0 and 430.0 < seen.y < 870.0
}

test "a dot on the floor leads back to the point that it shows" {
  point = Point { x: each(-400.0, 0.0, 250.0), z: each(0.0, 300.0, 1200.0) }
  expect floor_under(project(point)).distance_to(point) < 0.001
}

expect floor_under(dot(800.0, -500.0)) == Point { z: 1500.0 }
