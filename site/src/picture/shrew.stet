// Draws a shrew from any side, out of balls and the cones that join them.
import browser
import math
import /site/src/rules/cast { Family }
import /site/src/stage/body { Body }
import /site/src/stage/space { Point }
import ./camera { Dot, dot, project, scale_at }
import ./hats
import ./ink { Pen, disc, gray, outline, oval, stroke, trace_bend, wash }

pub type Face = calm | startled | blissful

pub data Looks {
  family: Family,
  is_mother: Bool = false,
  face: Face = :calm,
  // Where the tip of its tail is being held, in a waltz.
  partner: Dot? = none,
}

// A shrew's own axes as they lie in the frame, each as long as the shrew. `near` is its side that
// faces us, and `frontal` goes from -1 when it's walking away to 1 when it's coming toward us.
pub data Pose { nose: Dot, back: Dot, up: Dot, near: Dot, size: F64, frontal: F64, stride: F64 }

pub fn Pose.of(body: Body) -> Pose {
  back = (body.rump - body.nose).with_length(body.length)
  up = (body.heading * back.y).at_height(back.flat().length())
  side = Point { x: body.heading.z, z: -body.heading.x } * body.length.copysign(body.heading.x)

  // A body's points are level with its feet, but one that dangles has to hang by its snout.
  origin = body.nose - up.flat() * 0.35
  nose = project(origin)
  size = body.length * scale_at(body.middle().z)
  stride = body.travelled / body.length * 9.0
  Pose {
    nose: nose - dot(0.0, stride.sin().abs() * size * 0.03),
    back: project(origin + back) - nose,
    up: project(origin + up) - nose,
    near: project(origin + side) - nose,
    size,
    frontal: -body.heading.z,
    stride,
  }
}

pub fn Pose.snout(self) -> Dot { @at(-0.09, 0.35) }

// A spot on the shrew, in lengths of its body. Its spine is 0.35 up.
pub fn Pose.at(self, back: F64, up: F64, near: F64 = 0.0) -> Dot {
  @nose + @back * back + @up * up + @near * near
}

pub fn draw_shadow(pen: Pen, body: Body) {
  (nose, rump) = (project(body.nose.flat()), project(body.rump.flat()))
  size = body.length * scale_at(body.nose.z)
  (wide, tall) = ((nose.x - rump.x).abs() * 0.25, (nose.y - rump.y).abs() * 0.3)
  darkness = 0.3 / (1.0 + body.rump.y / 60.0)
  oval(pen, nose.mix(rump, 0.6), wide + size * 0.27, tall + size * 0.08, wash(0, darkness))
}

pub fn draw(pen: Pen, pose: Pose, looks: Looks) {
  is_leaving = pose.frontal < -0.6
  draw_legs(pen, pose)
  if is_leaving { draw_snout(pen, pose) } else { draw_tail(pen, pose, looks) }
  draw_ear(pen, pose, looks, -1.0)
  draw_coat(pen, pose, looks)
  if is_leaving {
    draw_tail(pen, pose, looks)
  } else {
    if looks.is_mother { draw_pearls(pen, pose) }
    if pose.frontal > 0.45 { draw_eye(pen, pose, looks, -1.0) }
    draw_eye(pen, pose, looks, 1.0)
    draw_snout(pen, pose)
  }

  draw_hat(pen, pose, looks)
  draw_ear(pen, pose, looks, 1.0)
}

fn draw_legs(pen: Pen, pose: Pose) {
  pen.begin_path()
  for (back, side, beat) in [
    (0.44, 0.1, 1.0), (0.44, -0.1, -1.0), (0.8, 0.1, -1.0), (0.8, -0.1, 1.0),
  ] {
    step = back + 0.08 * beat * pose.stride.sin()
    (heel, toe) = (pose.at(step + 0.04, -0.02, near: side), pose.at(step - 0.07, 0.0, near: side))
    trace_bend(pen, pose.at(back, 0.2, near: side), heel, toe)
  }

  stroke(pen, pose.size * 0.045, gray(outline))
}

fn draw_tail(pen: Pen, pose: Pose, looks: Looks) {
  wag = 0.06 * (pose.stride * 0.5).sin()
  pen.begin_path()
  if looks.partner is some(tip) {
    trace_bend(pen, pose.at(0.96, 0.31), pose.at(1.6, 0.3), tip)
  } else {
    trace_bend(pen, pose.at(0.96, 0.31), pose.at(1.2, 0.3), pose.at(1.12 + wag, 0.72, near: wag))
  }

  stroke(pen, pose.size * 0.035, gray(outline))
}

fn draw_coat(pen: Pen, pose: Pose, looks: Looks) {
  (haunch, head, snout) = (pose.at(0.73, 0.34), pose.at(0.41, 0.35), pose.snout())
  pen.begin_path()
  trace_cone(pen, haunch, pose.size * 0.245, head, pose.size * 0.2)
  trace_cone(pen, head, pose.size * 0.2, pose.at(0.17, 0.31), pose.size * 0.075)
  trace_cone(pen, pose.at(0.17, 0.31), pose.size * 0.075, snout, pose.size * 0.025)
  stroke(pen, 1.2 + pose.size * 0.035, gray(outline))
  pen.fill_style = gray(hats.coat_of(looks.family))
  pen.fill()

  pen.begin_path()
  trace_bend(pen, pose.at(0.64, 0.52), pose.at(0.84, 0.56), pose.at(0.91, 0.41))
  stroke(pen, pose.size * 0.05, wash(100, 0.3))
}

// Traces two circles and all that's between them.
fn trace_cone(pen: Pen, wide: Dot, wide_radius: F64, narrow: Dot, narrow_radius: F64) {
  along = narrow - wide
  angle = along.y.atan2(along.x)
  spread = min((wide_radius - narrow_radius) / along.length(), 1.0).acos()
  start = wide + dot((angle + spread).cos(), (angle + spread).sin()) * wide_radius
  pen.move_to(start.x, start.y)
  pen.arc(wide.x, wide.y, wide_radius, angle + spread, angle - spread + math.tau)
  pen.arc(narrow.x, narrow.y, narrow_radius, angle - spread, angle + spread)
  pen.close_path()
}

fn draw_ear(pen: Pen, pose: Pose, looks: Looks, side: F64) {
  middle = pose.at(0.53, 0.56, near: side * 0.14)
  disc(pen, middle, pose.size * 0.085, gray(hats.coat_of(looks.family)))
  stroke(pen, 0.5 + pose.size * 0.016, gray(outline))
  disc(pen, middle - pose.back * 0.015, pose.size * 0.048, gray(80))
}

fn draw_eye(pen: Pen, pose: Pose, looks: Looks, side: F64) {
  middle = pose.at(0.31, 0.43, near: side * 0.1)
  radius = pose.size * if looks.is_mother { 0.055 } else { 0.07 }
  if looks.face == :blissful {
    pen.begin_path()
    pen.arc(middle.x, middle.y + radius * 0.5, radius, 3.5, 5.9)
    stroke(pen, radius * 0.4, gray(if hats.coat_of(looks.family) < 50 { 100 } else { outline }))
    return
  }

  (white, pupil) = if looks.face == :startled { (1.4, 0.42) } else { (1.0, 0.6) }
  oval(pen, middle, radius * white, radius * white * 1.2, gray(100))
  stroke(pen, radius * 0.2, gray(outline))
  oval(pen, middle - pose.back * 0.018, radius * pupil, radius * pupil * 1.3, gray(0))
}

fn draw_snout(pen: Pen, pose: Pose) {
  pen.begin_path()
  for (back, up) in [(0.02, 0.14), (0.12, 0.11), (0.03, 0.52)] {
    trace_bend(pen, pose.at(0.11, 0.32), pose.at(0.13, (up + 0.32) / 2.0), pose.at(back, up))
  }

  stroke(pen, 0.3 + pose.size * 0.006, gray(outline))
  disc(pen, pose.snout(), pose.size * 0.038, gray(0))
}

fn draw_pearls(pen: Pen, pose: Pose) {
  for bead in 0..6 {
    angle = 1.0 + F64(bead) * 0.38
    middle = pose.at(0.55 - F64(bead) * 0.022, 0.37 + 0.2 * angle.cos(), near: 0.17 * angle.sin())
    disc(pen, middle, pose.size * 0.029, gray(100))
    stroke(pen, pose.size * 0.007, gray(outline))
  }
}

// A fright lifts the hat clean off.
fn draw_hat(pen: Pen, pose: Pose, looks: Looks) {
  perch = pose.at(0.39, if looks.face == :startled { 0.7 } else { 0.54 })
  facing = if pose.back.x + pose.up.x > 0.0 { -1.0 } else { 1.0 }
  tilt = (pose.up.x * facing).atan2(-pose.up.y) * 0.6 + 0.12
  ink.placed(
    pen,
    perch,
    pose.size * 0.0155,
    facing: facing,
    tilt: tilt,
    () => hats.draw(pen, looks.family),
  )
}
