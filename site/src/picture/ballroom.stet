// The painted set: the floor, the far wall and the band. It never changes, so it's
// painted once and copied into each frame.
import browser
import random
import /site/src/stage/space { Point }
import ./camera { dot, frame_height, frame_width, project, scale_at }
import ./ink { Pen, disc, glow, gray, lines, oval, placed, shape, wash }

const wall_depth = 2500.0
const tile = 190.0

pub fn paint() -> HTMLCanvasElement {
  ink.painting(frame_width, frame_height, pen => {
    paint_floor(pen)
    paint_confetti(pen)

    // The lens is focused on the shrews.
    pen.filter = "blur(2.5px)"
    pen.draw_image(ink.sketch(frame_width, frame_height, far => paint_far_side(far)), 0, 0)
  })
}

fn foot_of_wall() -> F64 { project(Point { z: wall_depth }).y }

fn paint_floor(pen: Pen) {
  pen.fill_style = gray(80)
  pen.fill_rect(0, 0, frame_width, frame_height)
  pen.begin_path()
  corners = [Point { x: -tile }, Point { z: tile }, Point { x: tile }, Point { z: -tile }]
  for row in 0..8 {
    for column in -8..=8 {
      middle = Point { x: F64(column), z: F64(row) } * (tile * 2.0)
      ink.trace_polygon(pen, corners.map(corner => project(middle + corner)))
    }
  }

  pen.fill_style = gray(70)
  pen.fill()
  ink.fade(pen, foot_of_wall(), 640.0, 0.62)
  glow(pen, dot(800.0, 740.0), 620.0, 0.3)
}

fn paint_far_side(pen: Pen) {
  pen.fill_style = gray(22)
  pen.fill_rect(0, 0, frame_width, foot_of_wall())
  pen.fill_style = gray(34)
  pen.fill_rect(0, foot_of_wall() - 26.0, frame_width, 26)
  for bay in 0..5 {
    placed(pen, dot(160.0 + F64(bay) * 320.0, foot_of_wall()), 1.0, () => paint_bay(pen))
  }

  placed(pen, dot(1450.0, 412.0), 1.0, () => paint_band(pen))
}

// A French window with its light on the floor, a pillar, and a swag of lamps.
fn paint_bay(pen: Pen) {
  shape(pen, "M-74 0V-250A74 74 0 0 1 74-250V0Z", gray(50))
  lines(
    pen,
    "M0 0V-324M-74-62H74M-74-124H74M-74-186H74M-74-250H74M-52-302L0-250L52-302",
    7.0,
    gray(18),
  )
  shape(pen, "M-74 4H74L92 70H-92Z", wash(100, 0.09))
  shape(pen, "M132 6V-30H140V-400H180V-30H188V6Z", gray(36))
  lines(pen, "M-160-300Q0-170 160-300", 3.0, gray(6))
  for lamp in -3..=3 {
    middle = dot(F64(lamp) * 46.0, -228.0 - F64(lamp * lamp) * 5.4)
    glow(pen, middle, 32.0, 0.45)
    disc(pen, middle, 7.0, gray(100))
  }
}

// The bass drum and the double bass.
fn paint_band(pen: Pen) {
  oval(pen, dot(0.0, 0.0), 220.0, 18.0, wash(0, 0.5))
  shape(
    pen,
    "M76 0V-34C-20-34-22-150 24-176Q44-206 18-232C0-300 40-322 70-326V-420H90V-326C120-322 160-300 142-232Q116-206 136-176C182-150 180-34 84-34V0Z",
    gray(10),
  )
  lines(pen, "M76-80V-420M85-80V-420M46-130q12-30 4-64M114-130q-12-30-4-64", 3.0, gray(60))
  disc(pen, dot(-80.0, -92.0), 88.0, gray(72))
  ink.stroke(pen, 12.0, gray(12))
  placed(pen, dot(-80.0, -88.0), 4.0, () => shape(pen, ink.heart, gray(28)))
}

fn paint_confetti(pen: Pen) {
  var rng = random.new(1926)
  for _ in 0..520 {
    spot = Point { x: rng.float() * 3400.0 - 1700.0, z: rng.float() * 1600.0 - 40.0 }
    scale = scale_at(spot.z)
    color = if rng.chance(0.7) { wash(100, 0.7) } else { wash(30, 0.4) }
    oval(pen, project(spot), 6.0 * scale, 2.4 * scale, color, tilt: rng.float() * 0.6 - 0.3)
  }
}
