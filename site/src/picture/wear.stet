// What a hundred years have done to the print: grain, scratches, dust, weave and flicker.
import browser
import math { tau }
import random { Rng }
import /site/src/stage/space { ease }
import ./camera { Dot, dot, frame_height }
import ./ink { Pen, stroke, wash }

const grain_width = 1000.0
const grain_height = 560.0

// The flicker dims the picture by no more than this, so that it never becomes a flash.
const deepest_flicker = 0.06

pub const iris_seconds = 0.9

// A few sheets of grain with dark corners, which take turns over the picture.
pub fn paint_grain() -> List<HTMLCanvasElement> {
  List.filled_by(4, sheet => ink.painting(grain_width, grain_height, pen => {
    var rng = random.new(sheet)
    for shade in [0, 100] {
      pen.fill_style = wash(shade, 0.11)
      for _ in 0..9000 {
        pen.fill_rect(rng.float() * grain_width, rng.float() * grain_height, 1.4, 1.4)
      }
    }

    paint_dark_corners(pen)
  }))
}

fn paint_dark_corners(pen: Pen) {
  pen.scale(grain_width / 2.0, grain_height / 2.0)
  corners = pen.create_radial_gradient(1, 1.1, 0.75, 1, 1.05, 1.5)
  corners.add_color_stop(0, wash(0, 0.0))
  corners.add_color_stop(0.5, wash(0, 0.22))
  corners.add_color_stop(1, wash(0, 0.85))
  pen.fill_style = corners
  pen.fill_rect(0, 0, 2, 2)
}

// How far this frame has slipped in the projector's gate.
pub fn weave(time: F64) -> Dot {
  dot(
    (time * 2.3).sin() + 0.5 * (time * 17.0).sin(),
    0.9 * (time * 23.0).sin() * (time * 1.1).sin(),
  )
}

pub fn draw(pen: Pen, grain: [HTMLCanvasElement], width: F64, time: F64) {
  frame = (time * 14.0).to_int_clamped(0)
  var rng = random.new(frame)
  pen.draw_image(grain[frame % grain.size], 0, 0, width, frame_height)
  pen.fill_style = wash(0, rng.float() * deepest_flicker)
  pen.fill_rect(0, 0, width, frame_height)
  for _ in 0..rng.below(5) { draw_dust(pen, edit rng, width) }

  // A scratch runs on through several frames.
  var lasting = random.new(-1 - frame / 11)
  for _ in 0..lasting.below(4) {
    x = lasting.float() * width + rng.float() * 9.0
    pen.fill_style = wash(if lasting.chance(0.6) { 100 } else { 0 }, 0.1 + 0.25 * rng.float())
    pen.fill_rect(x, (rng.float() - 0.6) * 400.0, 1.4, frame_height + 100.0)
  }
}

fn draw_dust(pen: Pen, edit rng: Rng, width: F64) {
  spot = dot(rng.float() * width, rng.float() * frame_height)
  color = wash(if rng.chance(0.5) { 100 } else { 0 }, 0.55)
  if rng.chance(0.93) {
    ink.oval(pen, spot, 1.0 + rng.float() * 3.0, 1.5, color, tilt: rng.float() * tau)
  } else {
    ink.placed(
      pen,
      spot,
      0.5 + rng.float(),
      tilt: rng.float() * tau,
      () => ink.lines(pen, "M0 0C22 4-6 26 20 38", 1.2, color),
    )
  }
}

// The rounded edge of the gate, and the iris that opens when the film begins.
pub fn draw_gate(pen: Pen, width: F64, running_time: F64) {
  pen.begin_path()
  pen.round_rect(-12, -12, width + 24.0, frame_height + 24.0, 46)
  stroke(pen, 32.0, "#070707")
  if running_time >= iris_seconds { return }

  pen.begin_path()
  pen.rect(0, 0, width, frame_height)
  pen.arc(width / 2.0, 640, 1050.0 * ease(running_time / iris_seconds), 0, tau)
  pen.fill_style = "#070707"
  pen.fill(:evenodd)
}
