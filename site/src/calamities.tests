// Calamities, as the audience sees them.
import test_tabs { BrowserTab, becomes_true, wait }
import ./audience {
  brightness_at, click_at, drag_mouse, drag_to_prop, party_after, phone_view_centered_on, subtitles,
  take_seat, tally,
}
import ./picture/camera { Dot, dot, project }
import ./picture/picking
import ./rules/cast { Prop, name_of }
import ./rules/roll_call { amos, bertie, clara, flo }
import ./stage/space { Point }

with test_tabs

// The tablecloth is pale, and no dancer or close-up covers this part of it.
fn light_level(tab: BrowserTab) -> Int { brightness_at(tab, dot(50.0, 300.0)) }

test "the lights go out, stay out through a pause, come back on, and earn a card" {
  set_time_limit(120s)
  tab = take_seat()
  drag_to_prop(tab, flo, :white_streamer)
  expect light_level(tab) > 70
  tab.press("p")
  wait(3250ms)
  tab.press("p")
  expect light_level(tab) < 20 and tab.is_visible("2 of 15 scenes")
  wait(12s)
  expect light_level(tab) < 20

  // Amos is still where the opening shot's stroll has taken him.
  click_at(tab, picking.head_of(party_after(3.25), amos))
  expect tally(tab) == "41 of 48 with Mother"

  tab.press("p")
  expect becomes_true(10s, () => subtitles(tab).has("Six pups put the lights out."))
  expect light_level(tab) > 70
}

test "with Flicker off, the lights fade out once and in once" {
  set_time_limit(120s)
  tab = take_seat()
  tab.click("Flicker")
  drag_to_prop(tab, flo, :white_streamer)
  tab.press("p")
  wait(2s)
  tab.set_frame_rate(10)
  var levels = List<Int>()
  for _ in 0..64 {
    levels.push(light_level(tab))
    wait(100ms)
  }

  darkest = levels.find(levels.min() else 0) else panic("there are levels")
  expect levels[0] > 70 and levels[darkest] < 20 and levels[63] > 50
  for index in 1..levels.size {
    change = levels[index] - levels[index - 1]
    expect if index <= darkest { -40 < change <= 2 } else { -2 <= change < 40 }
  }
}

test "ten pups bring the cake from the table to the floor, and the waiters put it back" {
  set_time_limit(120s)
  tab = take_seat()
  (on_table, on_floor) = (dot(130.0, 156.0), dot(560.0, 412.0))

  // Flo and Bertie are both sent while it's paused.
  for pup in [flo, bertie] { drag_to_prop(tab, pup, :tassel) }
  tab.press("p")
  wait(2500ms)
  expect becomes_true(3s, () => tab.is_visible("1 of 15 scenes"))

  wait(4500ms)
  expect brightness_at(tab, on_floor) > 190 and brightness_at(tab, on_table) < 90
  expect becomes_true(9s, () => subtitles(tab).has("Ten pups brought down the cake."))
  expect brightness_at(tab, on_table) > 130
}

test "README.md's example runs as shown, for someone who takes a few seconds to pause" {
  set_time_limit(120s)
  tab = take_seat()
  tab.press("p")
  wait(3s)
  tab.press("p")
  party = party_after(3.0)
  for (pup, ups) in [(bertie, 1), (flo, 4)] {
    tab.press("right")
    for _ in 0..ups { tab.press("up") }
    expect tab.is_visible("{name_of(pup)} is chosen.")
    drag_mouse(tab, picking.head_of(party, pup), project(party.end_of(:prop(:tassel))))
    tab.pointer_up()
  }

  tab.press("p")
  expect becomes_true(15s, () => subtitles(tab).has("Ten pups brought down the cake."))
}

// The shade of the middle of the white balloon, in the view that has this corner.
fn balloon_shade(tab: BrowserTab, film_time: F64, corner: Dot = dot(0.0, 0.0)) -> Int {
  knot = project(party_after(film_time).cords[Int(Prop.white_balloon)].knot())
  brightness_at(tab, knot - dot(20.0, 75.0) - corner)
}

// A phone looks at the corner of the tablecloth, which slides to here.
fn phone_view_of_cake() -> Dot {
  phone_view_centered_on(project(Point { x: -735.0, z: 1500.0 }))
}

test "the cat's leap and the heap of cake show through the white balloon, on a phone too" {
  set_time_limit(120s)
  tab = take_seat()
  tab.click("Flicker")
  expect balloon_shade(tab, 0.0) > 200
  (is_cat, is_phone) = (each(true, false), each(true, false))
  for pup in [bertie, if is_cat { clara } else { flo }] {
    drag_to_prop(tab, pup, if is_cat { :cats_tail } else { :tassel })
  }

  if is_phone { tab.resize(390, 800) } else { tab.resize(1440, 900) }
  tab.press("p")
  var film_time = 0.0
  while not tab.is_visible(if is_cat { "2 of 15 scenes" } else { "1 of 15 scenes" }) {
    wait(250ms)
    film_time += 0.25
  }

  // By now the cat is in the air, or the cake is on the floor and a phone has panned to it.
  wait(if is_cat { 250ms } else { 4s })
  film_time += if is_cat { 0.25 } else { 4.0 }
  corner = if is_phone and not is_cat { phone_view_of_cake() } else { dot(0.0, 0.0) }
  expect balloon_shade(tab, film_time, corner: corner) < 130
}
