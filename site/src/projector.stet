// Runs the film, and throws each frame on the canvas.
import browser
import ./pointers
import ./panning
import ./picture/ballroom
import ./picture/camera { dot, frame_height }
import ./picture/close_up
import ./picture/feather
import ./picture/flourishes
import ./picture/ink { Pen }
import ./picture/layers
import ./picture/lettering
import ./picture/titles
import ./picture/wear
import ./rules/wording { Words }
import ./show
import ./sound/piano
import ./stage/fright
import ./stage/party { Party }

// The film is cranked at no more than about 30 frames a second, however fast the screen is.
const shortest_frame = 0.028

// A hidden tab gets no frames, so a long gap between two counts as no more than this.
const longest_frame = 0.25

pub fn run(canvas: HTMLCanvasElement) {
  pen = canvas.get_context("2d", alpha: false) else return
  backdrop = ballroom.paint()
  grain = wear.paint_grain()
  var running_time = 0.0
  var last_frame = await Window.next_frame()
  loop {
    now = await Window.next_frame()
    seconds = (now - last_frame) / 1000.0
    if seconds < shortest_frame { continue }
    last_frame = now
    running_time += seconds
    panning.before_frame(seconds)
    show.advance(min(seconds, longest_frame))
    piano.accompany(show.party)
    fit(canvas, pen)
    draw_frame(pen, backdrop, grain)
    wear.draw_gate(pen, panning.viewport.width, running_time)
  }
}

fn draw_frame(pen: Pen, backdrop: HTMLCanvasElement, grain: [HTMLCanvasElement]) {
  // Every frame has the feathers, and no close-up, card or other words are drawn over a held one.
  claim if succeeds { feather.draw_held called and feather.draw_riding called }
  claim before close_up.draw() { feather.draw_held never called }
  claim before titles.draw() { feather.draw_held never called }
  claim before lettering.write() { feather.draw_held never called }

  film_time = if show.is_flickering { show.party.time } else { 0.0 }
  ink.placed(pen, wear.weave(film_time) - panning.viewport.corner(), 1.0, () => {
    layers.draw(pen, show.party, backdrop)
    flourishes.draw(pen, show.party)
    if pointers.next_to_sneeze() is some(pup) {
      flourishes.draw_ring_and_name(pen, show.party, pup)
    }

    draw_inserts(pen, show.party, show.card_words)

    // On a phone, a close-up covers the back of the floor, and would hide these.
    feather.draw_riding(pen, show.party)
    feather.draw_held(pen, show.party)
  })

  wear.draw(pen, grain, panning.viewport.width, film_time)
}

fn draw_inserts(pen: Pen, party: Party, card_words: Words?) {
  // The picture has the same close-up and card as the subtitles.
  claim before close_up.draw(reunion: drawn) { party.story.reunions.first() == drawn }
  claim if succeeds and not party.story.reunions.is_empty() { close_up.draw called }
  claim before titles.draw(words: drawn) { card_words == drawn }
  claim if succeeds and card_words is not none { titles.draw called }

  // Both get out of the way of the falling cake.
  shyness = fright.swell(party.story.calamities, :cake, 0.6)
  if party.story.reunions.first() is some(reunion) {
    // A close-up goes beside the card if there's room, and otherwise below it.
    side = if reunion.pups[0] % 2 == 0 { 2.0 * shyness - 1.0 } else { 1.0 }
    (offset, y, scale) = if panning.viewport.is_narrow() {
      (panning.viewport.width / 2.0 - 170.0, 385.0, 0.8)
    } else {
      (560.0, 185.0, 1.0)
    }

    middle = dot(panning.viewport.middle + offset * side, y)
    close_up.draw(pen, reunion, party.director.close_up_progress, middle, scale, party.time)
  }

  if card_words is some(words) { titles.draw(pen, words, panning.viewport, shyness) }
}

// Gives the canvas as many pixels as it covers, up to a limit that old film has no need to pass.
fn fit(canvas: HTMLCanvasElement, pen: Pen) {
  density = min(window.device_pixel_ratio, 1200.0 / F64(max(canvas.client_height, 1)))
  width = (F64(canvas.client_width) * density).to_int_clamped(1)
  height = (F64(canvas.client_height) * density).to_int_clamped(1)
  if canvas.width != width { canvas.width = width }
  if canvas.height != height { canvas.height = height }

  scale = F64(height) / frame_height
  panning.resize(F64(width) / scale)
  pen.set_transform(scale, 0, 0, scale, 0, 0)
  pen.line_cap = :round
  pen.line_join = :round
}
