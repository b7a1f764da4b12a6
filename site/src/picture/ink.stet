// The few kinds of mark that every picture is made of. A shade runs from 0, black, to 100, white.
import browser
import math { tau }
import ./camera { Dot }

pub type Pen = CanvasRenderingContext2D
pub type Shade = Int where 0 <= it <= 100

pub const outline: Shade = 5

pub const heart = "M0 9C-16-2-8-15 0-6C8-15 16-2 0 9Z"

const grays: List<Text> = List.filled_by(101, shade => "#{(shade * 255 / 100).hex(2).repeat(3)}")

pub fn gray(shade: Shade) -> Str { grays[shade] }

pub fn wash(shade: Shade, opacity: F64) -> Text {
  "{gray(shade)}{(opacity * 255.0).to_int_clamped(0, 255).hex(2)}"
}

pub fn oval(pen: Pen, middle: Dot, wide: F64, tall: F64, color: Str, tilt: F64 = 0.0) {
  pen.begin_path()
  pen.ellipse(middle.x, middle.y, wide, tall, tilt, 0, tau)
  pen.fill_style = color
  pen.fill()
}

pub fn disc(pen: Pen, middle: Dot, radius: F64, color: Str) {
  oval(pen, middle, radius, radius, color)
}

// Draws a line along the path that was traced last.
pub fn stroke(pen: Pen, width: F64, color: Str) {
  pen.line_width = width
  pen.stroke_style = color
  pen.stroke()
}

pub fn trace_bend(pen: Pen, from: Dot, by_way_of: Dot, to: Dot) {
  pen.move_to(from.x, from.y)
  pen.quadratic_curve_to(by_way_of.x, by_way_of.y, to.x, to.y)
}

pub fn trace_polygon(pen: Pen, corners: [Dot]) {
  pen.move_to(corners[0].x, corners[0].y)
  for corner in corners[1..] { pen.line_to(corner.x, corner.y) }
  pen.close_path()
}

// Fills a shape that's written as an SVG path, and gives it an outline of width `edge`.
pub fn shape(pen: Pen, path: Str, color: Str, edge: F64 = 0.0) {
  traced = Path2D(path)
  pen.fill_style = color
  pen.fill(traced)
  if edge == 0.0 { return }
  pen.line_width = edge
  pen.stroke_style = gray(outline)
  pen.stroke(traced)
}

pub fn lines(pen: Pen, path: Str, width: F64, color: Str) {
  pen.line_width = width
  pen.stroke_style = color
  pen.stroke(Path2D(path))
}

// Draws with the origin at `origin`. A `facing` of -1 mirrors the drawing.
pub fn placed(pen: Pen, origin: Dot, scale: F64, facing: F64 = 1.0, tilt: F64 = 0.0, draw: fn()) {
  pen.save()
  pen.translate(origin.x, origin.y)
  pen.scale(scale * facing, scale)
  pen.rotate(tilt)
  draw()
  pen.restore()
}

// A pool of light that fades to nothing at `radius`.
pub fn glow(pen: Pen, middle: Dot, radius: F64, strength: F64) {
  light = pen.create_radial_gradient(middle.x, middle.y, 0, middle.x, middle.y, radius)
  light.add_color_stop(0, wash(100, strength))
  light.add_color_stop(1, wash(100, 0.0))
  pen.fill_style = light
  pen.fill_rect(middle.x - radius, middle.y - radius, radius * 2.0, radius * 2.0)
}

// Darkens the frame from its top down to `from`, and less and less from there down to `to`.
pub fn fade(pen: Pen, from: F64, to: F64, strength: F64) {
  gloom = pen.create_linear_gradient(0, from, 0, to)
  gloom.add_color_stop(0, wash(0, strength))
  gloom.add_color_stop(1, wash(0, 0.0))
  pen.fill_style = gloom
  pen.fill_rect(0, 0, camera.frame_width, to)
}

// Draws on a canvas of its own, for a picture that's used again and again. The browser wipes every
// canvas when its graphics restart, so this one is then painted afresh.
pub fn painting(width: F64, height: F64, draw: later nonblocking fn(Pen)) -> HTMLCanvasElement {
  canvas = sketch(width, height, pen => draw(pen))
  canvas.on_contextrestored(_ => draw_on(canvas, pen => draw(pen)))
  canvas
}

// The same for a picture that's copied at once, and not kept.
pub fn sketch(width: F64, height: F64, draw: fn(Pen)) -> HTMLCanvasElement {
  canvas = document.create_element("canvas")
  canvas.width = width
  canvas.height = height
  draw_on(canvas, draw)
  canvas
}

fn draw_on(canvas: HTMLCanvasElement, draw: fn(Pen)) {
  if canvas.get_context("2d") is some(pen) { draw(pen) }
}
