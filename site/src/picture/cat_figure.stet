// Draws the cat and her footstool. She's drawn facing left, with the origin under her middle.
import browser
import math { tau }
import /site/src/stage/cat { Cat, bound_seconds, stool }
import ./camera { Dot, dot, project, scale_at }
import ./ink { Pen, gray, lines, outline, oval, placed, shape, stroke, wash }

pub fn draw_stool(pen: Pen) {
  placed(pen, project(stool.flat()), scale_at(stool.z), () => {
    oval(pen, dot(0.0, 0.0), 250.0, 26.0, wash(0, 0.35))
    lines(pen, "M-196-76Q-226-40-204 0M196-76Q226-40 204 0", 16.0, gray(12))
    shape(pen, "M-212-94H212Q232-82 212-70H-212Q-232-82-212-94Z", gray(58), edge: 4.0)
  })
}

// She opens one eye for a pup on her tail, and as the `strain` grows, the other too, and bristles.
pub fn draw(pen: Pen, cat: Cat, is_held: Bool, strain: F64, time: F64) {
  placed(pen, project(cat.paws.place), scale_at(cat.paws.place.z), facing: mirror_of(cat), () => {
    if cat.is_up { draw_running(pen, time) } else { draw_lying(pen, is_held, strain, time) }
  })
}

pub fn between_eyes(cat: Cat) -> Dot {
  eyes = head_of(cat.is_up) + dot(0.0, -106.0)
  project(cat.paws.place) + eyes.times(dot(mirror_of(cat), 1.0)) * scale_at(cat.paws.place.z)
}

fn mirror_of(cat: Cat) -> F64 { -max(cat.paws.facing.abs(), 0.4).copysign(cat.paws.facing) }

fn head_of(is_up: Bool) -> Dot {
  if is_up { dot(-150.0, -100.0) } else { dot(-104.0, 0.0) }
}

fn draw_lying(pen: Pen, is_held: Bool, strain: F64, time: F64) {
  pen.scale(1, 1.0 + 0.02 * (time * 1.5).sin() + 0.015 * strain * (time * 21.0).sin())
  draw_bristles(pen, dot(20.0, -90.0), dot(180.0, 125.0), 70.0 * strain)
  shape(pen, "M-180 0C-220-150-60-232 70-222C210-210 240-60 190 0Z", gray(11), edge: 4.0)
  lines(pen, "M-30-190Q90-226 156-150M50-20C0-90 80-150 140-110", 6.0, gray(30))
  placed(pen, head_of(false), 1.0, () => {
    draw_head(pen)
    shape(pen, "M-96 2C-106-40-16-40-12 2ZM12 2C16-40 106-40 96 2Z", gray(92), edge: 4.0)
    if is_held { draw_eye(pen, 43.0, 1.0 + 0.3 * strain) }
    if strain > 0.3 { draw_eye(pen, -43.0, 1.3 * strain) }
  })
}

// Draws the speed lines, the legs, the body, and the head with its mouth wide open.
fn draw_running(pen: Pen, time: F64) {
  lines(pen, "M230-250h150M250-205h210M240-90h170", 6.0, wash(100, 0.7))
  for (hip, beat) in [(-70.0, 0.6), (90.0, 3.7), (-80.0, 0.0), (80.0, 3.1)] {
    stride = time / bound_seconds * tau + beat
    paw = dot(hip + 55.0 * stride.cos(), -16.0 - 22.0 * (1.0 + stride.sin()))
    pen.begin_path()
    ink.trace_bend(pen, dot(hip * 1.2, -140.0), dot(hip * 1.2 + 30.0, -70.0), paw)
    stroke(pen, 38.0, gray(9))
    oval(pen, paw, 30.0, 16.0, gray(92))
    stroke(pen, 4.0, gray(outline))
  }

  draw_bristles(pen, dot(20.0, -160.0), dot(180.0, 75.0), 60.0)
  oval(pen, dot(20.0, -160.0), 180.0, 75.0, gray(11))
  placed(pen, head_of(true), 1.0, () => {
    draw_head(pen)
    oval(pen, dot(0.0, -26.0), 22.0, 24.0, gray(outline))
    for x in [-43.0, 43.0] { draw_eye(pen, x, 1.5) }
  })
}

// Fur that stands on end, over the top of an oval.
fn draw_bristles(pen: Pen, middle: Dot, radii: Dot, length: F64) {
  if length == 0.0 { return }
  pen.begin_path()
  ink.trace_polygon(pen, List.filled_by(25, index => {
    outward = dot((F64(index) * 0.13).cos(), -(F64(index) * 0.13).sin())
    middle + outward.times(radii) + outward * (length * F64(index % 2) - 10.0)
  }))

  stroke(pen, 7.0, gray(80))
  pen.fill_style = gray(11)
  pen.fill()
}

// Draws the head, ears, muzzle, nose, mouth, whiskers and shut eyes.
fn draw_head(pen: Pen) {
  shape(
    pen,
    "M-88-110L-92-208L-30-164Q0-172 30-164L92-208L88-110C114 10-114 10-88-110Z",
    gray(17),
    edge: 4.0,
  )
  shape(pen, "M-76-150L-78-184L-50-162ZM76-150L78-184L50-162Z", gray(60))
  shape(pen, "M0-92C-66-40-36-18 0-18C36-18 66-40 0-92Z", gray(92))
  shape(pen, "M-11-70H11L0-56Z", gray(outline))
  lines(pen, "M-18-44Q-4-38 0-56Q4-38 18-44", 3.0, gray(outline))
  lines(pen, "M-44-58l-74-12M-44-48l-72 8M44-58l74-12M44-48l72 8", 2.0, gray(90))
  lines(pen, "M-64-106q20 18 42 2M22-104q22 16 42-2", 5.0, gray(85))
}

fn draw_eye(pen: Pen, x: F64, openness: F64) {
  oval(pen, dot(x, -106.0), 26.0, 22.0 * openness, gray(100))
  oval(pen, dot(x + 10.0, -104.0), 6.0, 17.0 * min(openness, 1.0), gray(0))
}
