// Helpers for the tests of the page. Positions are in the frame's units, of 1600 by 900.
import test_tabs { BrowserTab, becomes_true, css, open_blank_tab, wait }
import ./picture/camera { Dot, dot, project }
import ./picture/picking
import ./rules/cast { Prop, Pup }
import ./stage/party { Party }
import ./stage/space { Point }

// Opens the page paused on its opening shot, which is the same every time. Every frame has to be
// drawn, so the window is small and the frames are few.
pub fn take_seat() -> BrowserTab {
  tab = open_blank_tab()
  tab.resize(900, 600)
  tab.set_frame_rate(4)
  tab.visit("/")
  tab.click("Pause")
  wait(1500ms)
  tab
}

// The same in a window of this size, and with the flicker off, so that thin lines keep still.
pub fn take_steady_seat(width: Int, height: Int) -> BrowserTab {
  tab = take_seat()
  tab.click("Flicker")
  tab.resize(width, height, pixel_ratio: 2.0)
  wait(500ms)
  tab
}

// The party once the film has played for this long, and `without` has let go in the opening shot.
pub fn party_after(seconds: F64, without: Pup? = none) -> Party {
  var party = Party(0)
  if without is some(pup) { _ = party.story.sneeze(pup) }
  party.advance(seconds)
  party
}

// A window of 390 by 800 shows this much of the frame.
pub const phone_width = 562.5

// A view that's following something keeps it this far from its edge.
pub const view_margin = 110.0

// A view is given by its corner. Take that from a spot in the frame to find it on the screen.
pub const phone_view_at_start = phone_view_centered_on(dot(800.0, 0.0))
pub const phone_view_at_far_right = dot(1600.0 - phone_width, 0.0)

pub fn phone_view_centered_on(spot: Dot) -> Dot { dot((spot.x - phone_width / 2.0).round(), 0.0) }
pub fn phone_view_going_right_to(spot: Dot) -> Dot { dot(spot.x + view_margin - phone_width, 0.0) }
pub fn view_going_left_to(spot: Dot) -> Dot { dot(spot.x - view_margin, 0.0) }

// Nobody is here in the opening shot.
pub const bare_floor = dot(800.0, 850.0)

// Where a prop's tip is in the opening shot.
pub fn tip_of(prop: Prop) -> Dot { project(Party(0).end_of(:prop(prop))) }

// Where a pup's head is in the opening shot.
pub fn mark_of(pup: Pup) -> Dot { picking.head_of(Party(0), pup) }

pub fn on_canvas(tab: BrowserTab, spot: Dot) -> Dot {
  spot * (tab.bounding_box(css("canvas")).height / 900.0)
}

pub fn point_at(tab: BrowserTab, spot: Dot) {
  pixel = on_canvas(tab, spot)
  tab.point_at(css("canvas"), pixel.x, pixel.y)
}

pub fn click_at(tab: BrowserTab, spot: Dot) {
  point_at(tab, spot)
  tab.pointer_down()
  tab.pointer_up()
}

// These three leave the button or the finger down.
pub fn drag_mouse(tab: BrowserTab, from: Dot, to: Dot) {
  point_at(tab, from)
  tab.pointer_down()
  point_at(tab, to)
}

pub fn touch(tab: BrowserTab, spot: Dot, finger: Int = 1) {
  pixel = on_canvas(tab, spot)
  tab.finger_down(css("canvas"), pixel.x, pixel.y, finger: finger)
}

pub fn drag_finger(tab: BrowserTab, from: Dot, to: Dot, finger: Int = 1) {
  touch(tab, from, finger: finger)
  pixel = on_canvas(tab, to)
  tab.finger_move(css("canvas"), pixel.x, pixel.y, finger: finger)
}

pub fn drag_to(tab: BrowserTab, pup: Pup, place: Point) {
  drag_mouse(tab, mark_of(pup), project(place))
  tab.pointer_up()
}

pub fn drag_to_cat(tab: BrowserTab, pup: Pup) { drag_to_prop(tab, pup, :cats_tail) }

// Lets go of the feather on a prop's tip, in the opening shot.
pub fn drag_to_prop(tab: BrowserTab, pup: Pup, prop: Prop) {
  drag_to(tab, pup, Party(0).end_of(:prop(prop)).flat())
}

// Chooses Ada in the opening shot, and moves her feather to the cat. It leaves S held down.
pub fn lead_ada_to_cat(tab: BrowserTab) {
  tab.press("right")
  tab.key_down("s")
  for _ in 0..16 { tab.press("up") }
  for _ in 0..15 { tab.press("left") }
}

// From 0 for black to 255 for white.
pub fn brightness_at(tab: BrowserTab, spot: Dot) -> Int {
  pixel = on_canvas(tab, spot)
  tab.color_at(css("canvas"), pixel.x, pixel.y).r
}

pub fn tally(tab: BrowserTab) -> Text { tab.texts(css(".tally")).join("") }

// The words of the card and the close-up that are showing, as a screen reader gets them.
pub fn subtitles(tab: BrowserTab) -> List<Text> { tab.texts(css(".subtitles p")) }

pub fn is_told(tab: BrowserTab, words: Str) -> Bool {
  becomes_true(40s, () => subtitles(tab).any(text => text.contains(words)))
}

// Whether a feather stands on `tip`. It's whiter than the floor, and sways a little.
pub fn has_feather(tab: BrowserTab, tip: Dot) -> Bool {
  [6.0, 13.0, 20.0].any(across => brightness_at(tab, tip + dot(across, -55.0)) > 225)
}

// The same where something else that's white could be. This looks for the dark line up its middle.
pub fn has_quill(tab: BrowserTab, tip: Dot, lean: F64 = 0.0) -> Bool {
  turn = dot(lean.cos(), lean.sin())
  shades = List.filled_by(28, across => {
    brightness_at(tab, tip + dot(F64(across + 2), -46.0).rotate(turn))
  })

  any at in 4..24 {
    shades[at] < 60 and min(shades[at - 4], shades[at + 4]) > 210
  }
}

// Whether the big ring is around `tip`. It's a white line with dark edges, and it swells and
// shrinks.
pub fn has_big_ring(tab: BrowserTab, tip: Dot) -> Bool {
  [dot(-1.0, 0.0), dot(0.0, 1.0), dot(1.0, 0.0)].all(outward => {
    shades =
      List.filled_by(15, step => brightness_at(tab, tip - dot(0.0, 6.0) + outward * F64(17 + step)))
    any at in 2..13 {
      shades[at] > 190 and max(shades[at - 2], shades[at + 2]) < 120
    }
  })
}

// What the program says of the pups who aren't with their mothers.
pub fn whereabouts(tab: BrowserTab) -> List<Text> {
  tab.press_in("Program", "enter")
  cells = tab.texts(css("tbody td:last-child"))
  tab.press("escape")
  cells.filter(cell => cell != "Nobody.")
}
