import test_tabs { BrowserTab, wait }
import ./audience {
  bare_floor, brightness_at, drag_finger, drag_mouse, drag_to, drag_to_cat, drag_to_prop,
  has_big_ring, has_feather, is_told, mark_of, on_canvas, party_after, point_at, take_seat,
  take_steady_seat, tally, tip_of, whereabouts,
}
import ./picture/camera { project }
import ./rules/roll_call { amos, archie, bunty, clara, daisy, ned }
import ./stage/party { Party }

with test_tabs

test "a pup that's dragged to the cat takes its tail, even if the drag outruns it" {
  set_time_limit(120s)
  tab = take_seat()
  drag_to_cat(tab, archie)
  tab.click("Play")
  expect is_told(
    tab,
    "Archie has found a real tail. It is the cat’s. One more follows, trustingly.",
  )
}

test "a pup that's dropped on a balloon takes its string" {
  set_time_limit(120s)
  tab = take_seat()
  drag_mouse(tab, mark_of(amos), dot(320.0, 360.0))
  tab.press("p")

  // By then the pup has got there, and no family's tail is as near as the string.
  wait(3s)
  tab.pointer_up()
  expect is_told(tab, "Amos has the white balloon, and high hopes. Nobody follows.")
}

test "two fingers lead two pups, and a canceled touch lets go of both" {
  set_time_limit(120s)
  tab = take_seat()
  drag_finger(tab, mark_of(amos), bare_floor)
  drag_finger(tab, mark_of(bunty), bare_floor, finger: 2)
  tab.press_in("Play", "enter")
  wait(15s)
  expect tally(tab) == "46 of 48 with Mother"
  tab.cancel_touch()
  expect is_told(tab, "All forty-eight present and correct.")
}

fn mouse_tail_after(seconds: F64) -> Dot {
  project(party_after(seconds).end_of(:prop(:clockwork_mouse)))
}

test "a feather that's let go on the clockwork mouse travels with it, until Clara takes its tail" {
  set_time_limit(120s)
  tab = take_seat()
  tab.click("Flicker")
  expect not has_feather(tab, mouse_tail_after(0.0))
  if each("mouse", "finger") == "mouse" {
    drag_to_prop(tab, clara, :clockwork_mouse)
  } else {
    drag_finger(tab, mark_of(clara), mouse_tail_after(0.0))
    wait(250ms)

    // This is the left side of the big ring.
    expect brightness_at(tab, mouse_tail_after(0.0) - dot(24.0, 6.0)) > 200
    tab.finger_up()
  }

  wait(250ms)
  expect has_feather(tab, mouse_tail_after(0.0))
  tab.press("p")
  wait(1250ms)
  expect has_feather(tab, mouse_tail_after(1.25)) and not has_feather(tab, mouse_tail_after(0.0))
  wait(2s)
  expect not has_feather(tab, mouse_tail_after(3.25))
  expect whereabouts(tab) == ["Clara, Cecil and Cora, on the clockwork mouse."]
}

test "a feather that's let go on Bunty takes Ned across the floor to her" {
  set_time_limit(120s)
  tab = take_seat()
  drag_to(tab, ned, Party(0).pups[bunty].rump)
  tab.press("p")
  wait(4s)
  expect whereabouts(tab) == ["Ned, Nell and Norris, behind Mrs. Bobbin."]
}

// At 1440 by 900, the tip of the clockwork mouse's tail is 17 pixels from Daisy's head.

// The spot that's this many pixels from Daisy's head, in the direction of that tip.
fn toward_mouse(tab: BrowserTab, pixels: F64) -> Dot {
  way = tip_of(:clockwork_mouse) - mark_of(daisy)
  mark_of(daisy) + way * (pixels / on_canvas(tab, way).length())
}

test "a drag that's short enough to be a click shows no big ring, and sets no target" {
  set_time_limit(120s)
  (tab, tip) = (take_steady_seat(1440, 900), tip_of(:clockwork_mouse))
  drag_mouse(tab, mark_of(daisy), toward_mouse(tab, 17.0))
  wait(250ms)
  expect has_feather(tab, tip) and not has_big_ring(tab, tip)
  tab.pointer_up()
  wait(250ms)
  expect not has_feather(tab, tip)
  tab.press("p")
  wait(3s)
  expect whereabouts(tab) == ["Daisy and Duncan, behind Mrs. Haddock."]
}

test "a drag that goes further and comes back to the same spot is still a drag" {
  set_time_limit(120s)
  (tab, tip) = (take_steady_seat(1440, 900), tip_of(:clockwork_mouse))
  point_at(tab, mark_of(daisy))
  tab.pointer_down()
  for pixels in [60.0, 17.0] { point_at(tab, toward_mouse(tab, pixels)) }
  wait(250ms)
  expect has_big_ring(tab, tip)
  tab.pointer_up()
  wait(250ms)
  expect has_feather(tab, tip) and not has_big_ring(tab, tip)
  tab.press("p")
  wait(3s)
  expect whereabouts(tab) == ["Daisy and Duncan, on the clockwork mouse."]
}

test "the big ring shows once a press has moved 27 pixels, and only then is its tail the target" {
  set_time_limit(120s)
  (tab, tip) = (take_steady_seat(1440, 900), tip_of(:clockwork_mouse))
  (pixels, is_finger) = (each(0.0, 26.0, 27.0), each(false, true))
  (from, to) = (mark_of(daisy), toward_mouse(tab, pixels))
  if is_finger { drag_finger(tab, from, to) } else { drag_mouse(tab, from, to) }
  wait(250ms)
  expect has_big_ring(tab, tip) == (pixels >= 27.0)
  if is_finger { tab.finger_up() } else { tab.pointer_up() }
  wait(250ms)
  expect has_feather(tab, tip) == (pixels >= 27.0)
}
