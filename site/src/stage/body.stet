// A shrew's body is a rod that's pulled along by its nose. So is each piece of a string.
import ./space { Point }

pub const pup_length = 43.0
pub const mother_length = 68.0

const fall_speed = 520.0

pub data Body {
  nose: Point,
  rump: Point,
  length: F64,
  // The way that it faces along the floor, which it remembers while it hangs straight down.
  heading: Point,
  // How far it has come, which sets the swing of its legs.
  travelled: F64 = 0.0,
}

pub fn Body.new(nose: Point, heading: Point, length: F64) -> Body {
  Body { nose, rump: nose - heading * length, length, heading }
}

pub fn Body.middle(self) -> Point { @nose.mix(@rump, 0.5) }

// Moves the nose to `goal`. The rump drops, is pushed aside by `shove`, and is dragged after it.
pub fn Body.pull_to(
  edit self,
  goal: Point,
  seconds: F64,
  shove: Point = Point {},
  weight: F64 = 1.0,
) {
  nose = goal.in_bounds()
  @travelled += @nose.distance_to(nose)
  @nose = nose

  slack = (@rump + shove).at_height(max(@rump.y - fall_speed * weight * seconds, 0.0))
  across = (nose - slack).flat()
  if across.length() > 0.5 { @heading = across.with_length(1.0) }
  drop = min((nose - slack).with_length(@length).y, nose.y)
  reach = max(@length * @length - drop * drop, 0.0).sqrt()
  @rump = (nose - @heading * reach).at_height(nose.y - drop).in_bounds()
}

test "a body hangs straight down when it's lifted, and lies flat again when it's lowered" {
  var body = Body(Point { z: 300.0 }, Point { x: 1.0 }, 50.0)
  for height in 0..=200 { body.pull_to(Point { y: F64(height), z: 300.0 }, 0.02) }
  expect body.rump.distance_to(Point { y: 150.0, z: 300.0 }) < 1.0
  for height in reverse 0..=200 { body.pull_to(Point { y: F64(height), z: 300.0 }, 0.02) }
  expect body.rump.distance_to(Point { x: -50.0, z: 300.0 }) < 1.0
}
