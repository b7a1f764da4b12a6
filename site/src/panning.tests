// Where an upright window looks.
import test_tabs { BrowserTab, wait }
import ./audience {
  brightness_at, drag_finger, drag_to_prop, has_big_ring, has_quill, mark_of, on_canvas,
  phone_view_at_far_right, phone_view_at_start, take_steady_seat, tip_of, view_going_left_to,
}
import ./picture/camera { Dot, dot, project }
import ./picture/picking { head_of }
import ./rules/roll_call { ada, flo }
import ./stage/party { Party }
import ./stage/rehearsal { drop_feather }
import ./stage/strays

with test_tabs

// Her black forehead and her white muzzle are only here when the view is all the way to the left.
fn is_cat_in_view(tab: BrowserTab) -> Bool {
  brightness_at(tab, dot(90.0, 380.0)) < 60 and brightness_at(tab, dot(82.0, 443.0)) > 180
}

test "a finger that holds a feather at the edge pans the view, which stays when it's lifted" {
  set_time_limit(120s)
  tab = take_steady_seat(390, 800)
  expect not is_cat_in_view(tab)

  // From the middle of her head, the edge is so near that this would still be a click.
  snout = mark_of(ada) + dot(15.0, 0.0) - phone_view_at_start
  ten_pixels = 10.0 / on_canvas(tab, dot(1.0, 0.0)).x
  drag_finger(tab, snout, dot(ten_pixels, snout.y))
  wait(3s)
  expect is_cat_in_view(tab) and has_big_ring(tab, tip_of(:white_balloon))
  tab.finger_up()
  wait(3s)
  expect is_cat_in_view(tab) and has_quill(tab, tip_of(:white_balloon))
}

// Whether anything shows in the dark, on a short line across `spot`.
fn has_glint(tab: BrowserTab, spot: Dot) -> Bool {
  any across in -6..=6 { brightness_at(tab, spot + dot(F64(across), 0.0)) > 150 }
}

test "choosing a pup takes the view away from a calamity" {
  set_time_limit(120s)
  tab = take_steady_seat(900, 600)
  drag_to_prop(tab, flo, :white_streamer)
  tab.resize(390, 800, pixel_ratio: 2.0)
  tab.press("p")
  wait(3500ms)
  tab.press("p")

  var party = Party(0)
  strays.sneeze(edit party, flo)
  drop_feather(edit party, flo, party.end_of(:prop(:white_streamer)).flat())
  party.advance(3.5)
  flos_eyes = head_of(party, flo) - phone_view_at_far_right
  expect brightness_at(tab, dot(500.0, 500.0)) < 20 and has_glint(tab, flos_eyes)
  expect head_of(party, ada).x < phone_view_at_far_right.x

  nose = project(party.pups[ada].nose) - view_going_left_to(head_of(party, ada))
  (ring, name) = (nose + dot(27.0, -21.0), nose + dot(0.0, 23.0))
  expect not has_glint(tab, ring) and not has_glint(tab, name)
  tab.press("right")
  wait(2s)
  expect has_glint(tab, ring) and has_glint(tab, name)
}
