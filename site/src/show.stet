// The state of the performance, and the loop that plays it.
import browser
import ./picture/ballroom
import ./picture/camera { frame_height }
import ./picture/scene
import ./stage/party { Party }

// A hidden tab gets no frames, so a long gap between two counts as no more than this.
const longest_frame = 0.2

pub var party = Party(Random.below(1_000_000))

pub fn play_on(canvas: HTMLCanvasElement) {
  pen = canvas.get_context("2d", alpha: false) else return
  backdrop = ballroom.paint()
  var last_frame = await Window.next_frame()
  loop {
    now = await Window.next_frame()
    @party.advance(min((now - last_frame) / 1000.0, longest_frame))
    last_frame = now
    fit(canvas)
    scale = F64(canvas.height) / frame_height
    pen.set_transform(scale, 0, 0, scale, 0, 0)
    pen.line_cap = :round
    pen.line_join = :round
    scene.draw(pen, @party, backdrop)
  }
}

// Gives the canvas as many pixels as it covers, up to a limit that old film has no need to pass.
fn fit(canvas: HTMLCanvasElement) {
  density = min(window.device_pixel_ratio, 1200.0 / F64(max(canvas.client_height, 1)))
  width = (F64(canvas.client_width) * density).to_int_clamped(1)
  height = (F64(canvas.client_height) * density).to_int_clamped(1)
  if canvas.width != width { canvas.width = width }
  if canvas.height != height { canvas.height = height }
}
