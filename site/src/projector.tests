import test_tabs { BrowserTab, wait }
import ./audience {
  brightness_at, click_at, drag_mouse, drag_to, drag_to_prop, has_big_ring, has_feather, has_quill,
  mark_of, party_after, phone_view_at_start, subtitles, take_seat, take_steady_seat, tally, tip_of,
}
import ./rules/cast { Pup, family_of }
import ./rules/roll_call { amos, bertie, clara, cora, flo }
import ./stage/space { Point }

with test_tabs

// Where the tail that a pup lets go of in the opening shot will have got to.
fn way_home(pup: Pup, seconds: F64) -> Point {
  party_after(seconds, without: pup).end_of(:mother(family_of(pup)))
}

// The sides of the frame that have an open iris, which is a pool of light in a black rim.
fn open_irises(tab: BrowserTab) -> List<Text> {
  sides: List<(Text, F64)> = [("left", 240.0), ("right", 1360.0)]
  sides
    .filter(
      ((_, x)) => brightness_at(tab, dot(x - 25.0, 170.0)) > 170
        and brightness_at(tab, dot(x + 158.0, 185.0)) < 30
    )
    .map(((side, _)) => side)
}

test "two close-ups that are owed at once are drawn in turn, each with its own subtitle" {
  set_time_limit(120s)
  tab = take_seat()
  tab.click("Flicker")

  // Amos is kept on the feather until Cora is home.
  drag_to(tab, cora, way_home(cora, 1.0))
  drag_mouse(tab, mark_of(amos), camera.project(way_home(amos, 1.75)))
  tab.press("p")
  wait(1750ms)
  expect tally(tab) == "47 of 48 with Mother"
  tab.pointer_up()
  wait(750ms)
  expect tally(tab) == "48 of 48 with Mother"

  expect subtitles(tab).last() == "Mrs. Crumpet got Cora back again."
  expect open_irises(tab) == ["right"]
  wait(3250ms)
  expect subtitles(tab).last() == "Mrs. Acorn got Amos back again."
  expect open_irises(tab) == ["left"]
  wait(3250ms)
  expect subtitles(tab) == ["All forty-eight present and correct. For the moment."]
  expect open_irises(tab).is_empty()
}

test "feathers that ride on one tail fan out, so that each can be seen" {
  set_time_limit(120s)
  tab = take_steady_seat(1440, 900)
  leans = [0.0, -0.6, -1.2]
  for sent, pup in [flo, bertie, clara] {
    drag_to_prop(tab, pup, :tassel)
    wait(250ms)
    expect leans.filter(lean => has_quill(tab, tip_of(:tassel), lean: lean)) == leans[..sent + 1]
  }
}

// On a phone, its caption is black and its middle is bright.
fn is_close_up_open(tab: BrowserTab) -> Bool {
  brightness_at(tab, dot(25.0, 535.0)) < 30 and brightness_at(tab, dot(150.0, 373.0)) > 170
}

test "on a phone, a held feather and its big ring show over a close-up, which then plays on" {
  set_time_limit(120s)
  tab = take_steady_seat(900, 600)
  click_at(tab, mark_of(amos))
  tab.resize(390, 800, pixel_ratio: 2.0)
  tab.press("p")
  wait(10s)
  tab.press("p")
  caption = "Mrs. Acorn got Amos back from Mrs. Crumpet."
  expect subtitles(tab) == [caption]

  // This pans the uncle's shoelace in behind the caption.
  (scenery, pan) = (dot(400.0, 100.0), dot(150.0, 0.0))
  drag_mouse(tab, scenery, scenery - pan)
  tab.pointer_up()
  wait(250ms)
  lace = camera.project(party_after(10.0).end_of(:prop(:uncles_lace))) - (phone_view_at_start + pan)
  expect 50.0 < lace.x < 290.0 and 510.0 < lace.y < 560.0
  expect is_close_up_open(tab) and not has_feather(tab, lace)

  // One of the Bobbins is here.
  drag_mouse(tab, dot(110.0, 709.0), lace)
  wait(250ms)
  expect tally(tab) != "48 of 48 with Mother"
  expect has_feather(tab, lace) and has_big_ring(tab, lace)

  // Three quarters of a second of its three have gone.
  tab.pointer_up()
  tab.press("p")
  wait(1750ms)
  expect subtitles(tab).has(caption) and is_close_up_open(tab)
  wait(1s)
  expect not subtitles(tab).has(caption)
}
