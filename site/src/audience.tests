// Helpers for the tests of the page. Positions are in the frame's units, of 1600 by 900.
import test_tabs { BrowserTab, css, open_blank_tab, wait }
import ./picture/camera { Dot, dot, project }
import ./picture/picking
import ./rules/cast { Prop, Pup }
import ./stage/party { Party }
import ./stage/space { Point }

// Opens the page paused on its opening shot, which is the same every time. Every frame has to be
// drawn, so the window is small and the frames are few.
pub fn take_seat() -> BrowserTab {
  tab = open_blank_tab()
  tab.resize(900, 600)
  tab.set_frame_rate(4)
  tab.visit("/")
  tab.click("Pause")
  wait(1500ms)
  tab
}

// The same in a window of this size, and with the flicker off, so that thin lines keep still.
pub fn take_steady_seat(width: Int, height: Int) -> BrowserTab {
  tab = take_seat()
  tab.click("Flicker")
  tab.resize(width, height, pixel_ratio: 2.0)
  wait(500ms)
  tab
}

// Where a prop's tip is in the opening shot.
pub fn tip_of(prop: Prop) -> Dot { project(Party(0).end_of(:prop(prop))) }

// Where a pup's head is in the opening shot.
pub fn mark_of(pup: Pup) -> Dot { picking.head_of(Party(0), pup) }

pub fn on_canvas(tab: BrowserTab, spot: Dot) -> Dot {
  spot * (tab.bounding_box(css("canvas")).height / 900.0)
}

pub fn point_at(tab: BrowserTab, spot: Dot) {
  pixel = on_canvas(tab, spot)
  tab.point_at(css("canvas"), pixel.x, pixel.y)
}

pub fn click_at(tab: BrowserTab, spot: Dot) {
  point_at(tab, spot)
  tab.pointer_down()
  tab.pointer_up()
}

pub fn drag_to(tab: BrowserTab, pup: Pup, place: Point) {
  point_at(tab, mark_of(pup))
  tab.pointer_down()
  point_at(tab, project(place))
  tab.pointer_up()
}

pub fn drag_to_cat(tab: BrowserTab, pup: Pup) { drag_to_prop(tab, pup, :cats_tail) }

// Lets go of the feather on a prop's tip, in the opening shot.
pub fn drag_to_prop(tab: BrowserTab, pup: Pup, prop: Prop) {
  drag_to(tab, pup, Party(0).end_of(:prop(prop)).flat())
}

// Chooses Ada in the opening shot, and moves her feather to the cat. It leaves S held down.
pub fn lead_ada_to_cat(tab: BrowserTab) {
  tab.press("right")
  tab.key_down("s")
  for _ in 0..16 { tab.press("up") }
  for _ in 0..15 { tab.press("left") }
}

// From 0 for black to 255 for white.
pub fn brightness_at(tab: BrowserTab, spot: Dot) -> Int {
  pixel = on_canvas(tab, spot)
  tab.color_at(css("canvas"), pixel.x, pixel.y).r
}

pub fn tally(tab: BrowserTab) -> Text { tab.texts(css(".tally")).join("") }

// The words of the card and the close-up that are showing, as a screen reader gets them.
pub fn subtitles(tab: BrowserTab) -> List<Text> { tab.texts(css(".subtitles p")) }

// Whether a feather stands on `tip`. It's whiter than the floor, and sways a little.
pub fn has_feather(tab: BrowserTab, tip: Dot) -> Bool {
  [6.0, 13.0, 20.0].any(across => brightness_at(tab, tip + dot(across, -55.0)) > 225)
}

// The same where something else that's white could be. This looks for the dark line up its middle.
pub fn has_quill(tab: BrowserTab, tip: Dot) -> Bool {
  shades = List.filled_by(28, across => brightness_at(tab, tip + dot(F64(across + 2), -46.0)))
  any at in 4..24 {
    shades[at] < 60 and min(shades[at - 4], shades[at + 4]) > 210
  }
}

// Whether the big ring is around `tip`. It's a white line with dark edges, and it swells and
// shrinks.
pub fn has_big_ring(tab: BrowserTab, tip: Dot) -> Bool {
  [dot(-1.0, 0.0), dot(0.0, 1.0), dot(1.0, 0.0)].all(outward => {
    shades =
      List.filled_by(15, step => brightness_at(tab, tip - dot(0.0, 6.0) + outward * F64(17 + step)))
    any at in 2..13 {
      shades[at] > 190 and max(shades[at - 2], shades[at + 2]) < 120
    }
  })
}

// What the program says of the pups who aren't with their mothers.
pub fn whereabouts(tab: BrowserTab) -> List<Text> {
  tab.press_in("Program", "enter")
  cells = tab.texts(css("tbody td:last-child"))
  tab.press("escape")
  cells.filter(cell => cell != "Nobody.")
}
