import test_tabs { css, wait }
import ./audience {
  bare_floor, click_at, drag_finger, drag_mouse, drag_to_cat, drag_to_prop, has_big_ring,
  has_feather, is_told, lead_ada_to_cat, mark_of, take_seat, take_steady_seat, tip_of, touch,
  whereabouts,
}
import ./rules/roll_call { ada, amos, flo }

with test_tabs

test "pressing a pup takes its target back, and it can then be led elsewhere or left to itself" {
  set_time_limit(120s)
  tab = take_seat()
  tab.click("Flicker")
  drag_to_cat(tab, flo)
  wait(250ms)
  cats_tail = tip_of(:cats_tail)
  expect has_feather(tab, cats_tail)
  is_led = each(true, false)
  if is_led { drag_to_prop(tab, flo, :grooms_lace) } else { click_at(tab, mark_of(flo)) }
  wait(250ms)
  expect not has_feather(tab, cats_tail)
  tab.press("p")
  wait(3s)

  // The striped balloon's string ends just in front of her.
  taken = if is_led { "on the groom’s shoelace" } else { "on the striped balloon" }
  expect whereabouts(tab) == ["Flo, Felix, Fern, Freddie, Fay and Fitz, {taken}."]
}

test "so does pressing S" {
  tab = take_steady_seat(900, 600)
  drag_to_cat(tab, ada)
  wait(250ms)
  expect has_feather(tab, tip_of(:cats_tail))
  for key in ["right", "s"] { tab.press(key) }
  wait(250ms)
  expect not has_feather(tab, tip_of(:cats_tail))
}

test "a finger that rests on a pup spoils neither the big ring nor the target of another hand" {
  set_time_limit(120s)
  (tab, tip) = (take_steady_seat(900, 600), tip_of(:cats_tail))
  (rests_first, is_by_keys) = (each(false, true), each(false, true))
  if rests_first { touch(tab, mark_of(ada)) }
  if is_by_keys { lead_ada_to_cat(tab) } else { drag_finger(tab, mark_of(ada), tip, finger: 2) }
  if not rests_first { touch(tab, mark_of(ada)) }
  wait(250ms)
  expect has_big_ring(tab, tip)
  if is_by_keys { tab.key_up("s") } else { tab.finger_up(finger: 2) }
  wait(250ms)
  tab.finger_up()
  wait(250ms)
  expect has_feather(tab, tip)
}

test "leaving the window in the middle of a drag lets the pup go" {
  set_time_limit(120s)
  tab = take_seat()
  drag_mouse(tab, mark_of(amos), bare_floor)
  tab.press("p")
  tab.hide()
  tab.show()
  expect is_told(tab, "Mrs. Acorn got Amos back")
}

test "so does letting go of the button outside the picture" {
  set_time_limit(120s)
  tab = take_seat()
  drag_mouse(tab, mark_of(amos), bare_floor)
  tab.point_at(css(".prompt"), 5.0, 5.0)
  tab.pointer_up()
  tab.press("p")
  expect is_told(tab, "Mrs. Acorn got Amos back")
}

// The browser's menu swallows the button's release, and the page hears only that it lost the
// pointer.
test "so does a menu that opens in the middle of a drag" {
  set_time_limit(120s)
  tab = take_seat()
  drag_mouse(tab, mark_of(amos), bare_floor)
  tab.fire_event(css("canvas"), "lostpointercapture")
  tab.press("p")
  expect is_told(tab, "Mrs. Acorn got Amos back")
}
