import test_tabs { BrowserTab, css, wait }
import ./audience {
  brightness_at, drag_finger, drag_mouse, drag_to_prop, has_big_ring, has_quill, lead_ada_to_cat,
  mark_of, on_canvas, party_after, phone_view_at_far_right, phone_view_at_start,
  phone_view_going_right_to, phone_width, point_at, take_seat, take_steady_seat, tally, tip_of,
  touch, view_going_left_to, whereabouts,
}
import ./picture/camera { Dot, dot }
import ./picture/picking { head_of }
import ./rules/roll_call { ada, alfie, bertie, flo }
import ./stage/party { Party }
import ./stage/rehearsal { drop_feather }
import ./stage/strays

with test_tabs

test "an upright phone shows a slice of the floor, which a finger pans" {
  tab = take_seat()
  tab.resize(390, 800)
  wait(500ms)
  expect not tab.overflows_horizontally(css("html"))
  expect tab.bounding_box(css("canvas")).height > 450.0

  // This pans all the way to the left, where the frame and the canvas start together.
  drag_finger(tab, dot(15.0, 90.0), dot(phone_width - 15.0, 90.0))
  tab.finger_up()
  expect tally(tab) == "48 of 48 with Mother"
  touch(tab, mark_of(alfie))
  tab.finger_up()
  expect tally(tab) == "44 of 48 with Mother"
}

// Her black forehead and her white muzzle are only here when the view is all the way to the left.
fn is_cat_in_view(tab: BrowserTab) -> Bool {
  brightness_at(tab, dot(90.0, 380.0)) < 60 and brightness_at(tab, dot(82.0, 443.0)) > 180
}

test "a finger that holds a feather at the edge pans the view, which stays when it's lifted" {
  set_time_limit(120s)
  tab = take_steady_seat(390, 800)
  expect not is_cat_in_view(tab)

  // From the middle of her head, the edge is so near that this would still be a click.
  snout = mark_of(ada) + dot(15.0, 0.0) - phone_view_at_start
  ten_pixels = 10.0 / on_canvas(tab, dot(1.0, 0.0)).x
  drag_finger(tab, snout, dot(ten_pixels, snout.y))
  wait(3s)
  expect is_cat_in_view(tab) and has_big_ring(tab, tip_of(:white_balloon))
  tab.finger_up()
  wait(3s)
  expect is_cat_in_view(tab) and has_quill(tab, tip_of(:white_balloon))
}

// Where a pup's feather is in the frame, after these arrows in the opening shot.
fn feather_after(pup: Pup, ups: Int, rights: Int) -> Dot {
  project(Party(0).pups[pup].nose + Point { x: F64(rights), z: F64(ups) } * 40.0)
}

test "an upright window follows the feather to the cat, and stays there once it's let go" {
  set_time_limit(120s)
  (width, height) = each((720, 900), (390, 800))
  tab = take_steady_seat(width, height)
  lead_ada_to_cat(tab)
  wait(3s)
  feather = feather_after(ada, 16, -15)
  corner = view_going_left_to(feather)
  expect has_quill(tab, feather - corner) and has_big_ring(tab, tip_of(:cats_tail) - corner)
  tab.key_up("s")
  wait(3s)
  expect has_quill(tab, tip_of(:cats_tail) - corner)
  tab.press("p")
  wait(4s)
  expect whereabouts(tab) == ["Ada, Alfie, Agnes, Archie and Amos, on the cat’s tail."]
}

// Chooses Bertie, who is on the right, and holds S while the arrows move his feather.
fn lead_bertie(tab: BrowserTab, ups: Int, rights: Int) {
  for key in ["right", "up"] { tab.press(key) }
  wait(500ms)
  tab.key_down("s")
  for _ in 0..ups { tab.press("up") }
  for _ in 0..rights.abs() {
    tab.press(if rights < 0 { "left" } else { "right" })
  }
}

test "a phone keeps the keys' feather in view, on either side, paused or not, despite the mouse" {
  set_time_limit(5m)
  tab = take_steady_seat(390, 800)
  (ups, rights) = each((15, -25), (12, 12))
  lead_bertie(tab, ups, rights)
  match each("paused", "playing", "the mouse moves") {
    "playing" => tab.press("p")
    "the mouse moves" => point_at(tab, dot(280.0, 100.0))
    else => {}
  }

  // Bertie hasn't caught up yet.
  wait(500ms)
  feather = feather_after(bertie, ups, rights)
  corner = if rights < 0 { view_going_left_to(feather) } else { phone_view_going_right_to(feather) }
  expect has_quill(tab, feather - corner)
}

test "the view stays where S was let go while paused, until a play, a pan or another choice" {
  set_time_limit(5m)
  tab = take_steady_seat(390, 800)
  lead_bertie(tab, 15, -25)

  // The view has had no frame in which to catch up.
  tab.key_up("s")
  wait(500ms)
  tail = tip_of(:cats_tail) - view_going_left_to(feather_after(bertie, 15, -25))
  expect has_quill(tab, tail)

  next = each("nothing", "a mouse's move", "a tap", "a pan", "a play", "a choice", "S again")
  match next {
    "a mouse's move" => point_at(tab, dot(280.0, 100.0))
    "a tap" => {
      touch(tab, dot(260.0, 90.0))
      tab.finger_up()
    }
    "a pan" => {
      drag_mouse(tab, dot(280.0, 100.0), dot(220.0, 100.0))
      tab.pointer_up()
    }
    "a play" => for _ in 0..2 { tab.press("p") }
    "a choice" => tab.press("right")
    "S again" => tab.key_down("s")
    else => {}
  }

  wait(1s)
  expect has_quill(tab, tail) == (next is "nothing" | "a mouse's move" | "a tap")
  if next == "a pan" { expect has_quill(tab, tail - dot(60.0, 0.0)) }

  // The view is back on Bertie, whose new feather is at his nose.
  if next == "S again" {
    expect has_quill(tab, feather_after(bertie, 0, 0) - phone_view_going_right_to(mark_of(bertie)))
  }
}

test "an upright phone pans to a calamity, unless something is being dragged" {
  set_time_limit(120s)
  tab = take_seat()
  drag_to_prop(tab, flo, :white_streamer)
  tab.resize(390, 800)
  wait(500ms)
  dragged = each("nothing", "the scenery", "a pup", "a pup, by the keys")
  match dragged {
    "nothing" => tab.press("right")
    "the scenery" => touch(tab, dot(15.0, 90.0))
    "a pup" => {
      touch(tab, mark_of(ada) - phone_view_at_start)
      expect tally(tab) == "37 of 48 with Mother"
    }
    else => {
      tab.press("right")
      tab.key_down("s")
    }
  }

  tab.press("p")
  wait(3500ms)
  tab.press("p")
  expect tab.is_visible("2 of 15 scenes")

  // Flo is on the streamer's tip, so this presses her only if the view has panned to it.
  head = project(party_after(3.5).end_of(:prop(:white_streamer))) - dot(0.0, 15.0)
  touch(tab, head - phone_view_at_far_right, finger: 2)
  tab.press_in("Program", "enter")
  expect tab.has_text(css("tbody"), "Fitz, at large.") == (dragged == "nothing")
}

// Whether anything shows in the dark, on a short line across `spot`.
fn has_glint(tab: BrowserTab, spot: Dot) -> Bool {
  any across in -6..=6 { brightness_at(tab, spot + dot(F64(across), 0.0)) > 150 }
}

test "choosing a pup takes the view away from a calamity" {
  set_time_limit(120s)
  tab = take_steady_seat(900, 600)
  drag_to_prop(tab, flo, :white_streamer)
  tab.resize(390, 800, pixel_ratio: 2.0)
  tab.press("p")
  wait(3500ms)
  tab.press("p")

  var party = Party(0)
  strays.sneeze(edit party, flo)
  drop_feather(edit party, flo, party.end_of(:prop(:white_streamer)).flat())
  party.advance(3.5)
  flos_eyes = head_of(party, flo) - phone_view_at_far_right
  expect brightness_at(tab, dot(500.0, 500.0)) < 20 and has_glint(tab, flos_eyes)
  expect head_of(party, ada).x < phone_view_at_far_right.x

  nose = project(party.pups[ada].nose) - view_going_left_to(head_of(party, ada))
  (ring, name) = (nose + dot(27.0, -21.0), nose + dot(0.0, 23.0))
  expect not has_glint(tab, ring) and not has_glint(tab, name)
  tab.press("right")
  wait(2s)
  expect has_glint(tab, ring) and has_glint(tab, name)
}
