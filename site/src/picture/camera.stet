// The camera on the floor, which turns points in the room into dots in the frame.
import vectors { Vec2 }
import /site/src/stage/space { Point }

pub const frame_width = 1600.0
pub const frame_height = 900.0

const horizon = 215.0
const lens_height = 462.0

pub type Dot = Vec2<F64>

pub fn dot(x: F64, y: F64) -> Dot { Dot { x, y } }

// How large one unit of the room looks at this depth.
pub fn scale_at(z: F64) -> F64 { 1.4 / (1.0 + z / 800.0) }

pub fn project(point: Point) -> Dot {
  dot(frame_width / 2.0, horizon) + dot(point.x, lens_height - point.y) * scale_at(point.z)
}

test "the whole of the shrews' floor is in the frame" {
  corner = Point { x: each(-9000.0, 9000.0), z: each(-50.0, 700.0, 9000.0) }.in_bounds()
  seen = project(corner)
  expect 40.0 < seen.x < 1560.0 and 430.0 < seen.y < 870.0
}
