import test_tabs { BrowserTab, becomes_true, css, role, wait }
import ./audience {
  drag_mouse, has_big_ring, has_quill, lead_ada_to_cat, mark_of, phone_view_going_right_to,
  point_at, subtitles, take_seat, take_steady_seat, tally, tip_of, touch, view_going_left_to,
  whereabouts,
}
import ./picture/camera { Dot, dot, project }
import ./rules/cast { Pup }
import ./rules/roll_call { ada, bertie, daisy }
import ./stage/party { Party }
import ./stage/space { Point }
import ./stage/strays
import ./stage/tails

with test_tabs

test "the arrows choose a pup, going round at each end, and S makes it sneeze" {
  tab = take_seat()
  for (key, name) in [
    ("right", "Ada"), ("left", "Wren"), ("up", "Ada"), ("down", "Wilf"), ("right", "Winnie"),
  ] {
    tab.press(key)
    expect tab.is_visible("{name} is chosen.")
  }

  tab.press("s")
  expect tally(tab) == "45 of 48 with Mother"
}

test "moving the mouse drops the chosen pup, and S ignores the one that the mouse is on" {
  tab = take_seat()
  for key in ["right", "up", "up", "up"] { tab.press(key) }
  expect tab.texts(role(:status)) == ["Dot is chosen."]
  point_at(tab, mark_of(daisy))
  expect not tab.has_text(css("main"), "is chosen.")
  tab.press("s")
  expect tab.texts(role(:status)) == ["Ada is chosen."] and tally(tab) == "48 of 48 with Mother"
  tab.press("s")
  expect tally(tab) == "43 of 48 with Mother"
}

test "a count comes down once a sneeze makes it wrong, even while paused, and she counts again" {
  set_time_limit(120s)
  tab = take_seat()
  for key in ["right", "right", "right", "s", "p"] { tab.press(key) }
  first_count = "“One, two... two?” Mrs. Acorn came with five."
  expect becomes_true(12s, () => subtitles(tab) == [first_count])

  for key in ["p", "left", "s"] { tab.press(key) }
  expect subtitles(tab).is_empty()
  tab.press("p")
  expect becomes_true(12s, () => subtitles(tab) == ["“One... one?” Mrs. Acorn came with five."])
}

test "with every pup astray at once, the first card is still a mother's count" {
  set_time_limit(120s)
  tab = take_seat()
  for _ in 0..12 {
    for key in ["up", "s"] { tab.press(key) }
  }

  expect tally(tab) == "0 of 48 with Mother" and subtitles(tab).is_empty()
  tab.press("p")
  expect becomes_true(12s, () => not subtitles(tab).is_empty())
  expect subtitles(tab)[0].contains("” Mrs. Acorn came with five.")
}

test "holding P down plays or pauses just once" {
  tab = take_seat()
  tab.key_down("p")
  for _ in 0..3 {
    expect tab.is_visible("Pause")
    tab.key_repeat("p")
  }
}

// Chooses Amos, and makes him sneeze without letting go of S.
fn take_up_amos(tab: BrowserTab) {
  for _ in 0..5 { tab.press("right") }
  tab.key_down("s")
}

test "while S is held, the arrows lead the pup, here to the cat" {
  set_time_limit(120s)
  tab = take_seat()
  take_up_amos(tab)
  for _ in 0..16 { tab.press("up") }
  for _ in 0..11 { tab.press("left") }
  tab.key_up("s")
  tab.press("p")
  expect becomes_true(
    12s,
    () => subtitles(tab).any(text => text.starts_with("Amos has found a real tail.")),
  )
}

test "letting go of S sends the pup to the tail with the big ring, however it has swished since" {
  set_time_limit(120s)
  tab = take_seat()
  lead_ada_to_cat(tab)
  tab.key_up("s")
  tab.press("p")
  wait(4s)
  expect whereabouts(tab) == ["Ada, Alfie, Agnes, Archie and Amos, on the cat’s tail."]
}

test "a held key keeps a pup loose as a held button does, and lets it go however the hold ends" {
  set_time_limit(5m)
  tab = take_seat()
  take_up_amos(tab)
  for key in ["right", "p"] { tab.press(key) }
  expect becomes_true(12s, () => not subtitles(tab).is_empty())
  tab.key_repeat("s")
  wait(3s)
  expect tab.is_visible("0 of 15 scenes") and tally(tab) == "47 of 48 with Mother"

  match each("key up", "another window", "a menu", "key up in the program") {
    "key up" => tab.key_up("s")

    // The browser's menu would swallow the key's release.
    "a menu" => tab.right_click(css(".prompt"))
    "another window" => {
      tab.hide()
      tab.show()
    }
    else => {
      tab.press_in("Program", "enter")
      tab.key_up("s")
      tab.press("escape")
    }
  }

  expect becomes_true(40s, () => tally(tab) == "48 of 48 with Mother")
}

// How many tails have a big ring, once Ada has sneezed in the opening shot.
fn count_big_rings(tab: BrowserTab) -> Int {
  var party = Party(0)
  strays.sneeze(edit party, ada)
  leads = [:mother(:acorn)] + tails.tails_for(party, ada).map(tail => tail.lead)
  leads.count(lead => has_big_ring(tab, project(party.end_of(lead))))
}

test "with S held, the big ring shows from the first arrow" {
  set_time_limit(120s)
  tab = take_steady_seat(1440, 900)
  tab.press("right")
  tab.key_down("s")
  wait(250ms)
  expect count_big_rings(tab) == 0
  tab.press("up")
  wait(250ms)
  expect count_big_rings(tab) == 1
}

// Where a pup's feather is in the frame, after these arrows in the opening shot.
fn feather_after(pup: Pup, ups: Int, rights: Int) -> Dot {
  project(Party(0).pups[pup].nose + Point { x: F64(rights), z: F64(ups) } * 40.0)
}

test "an upright window follows the feather to the cat, and stays there once it's let go" {
  set_time_limit(120s)
  (width, height) = each((720, 900), (390, 800))
  tab = take_steady_seat(width, height)
  lead_ada_to_cat(tab)
  wait(3s)
  feather = feather_after(ada, 16, -15)
  corner = view_going_left_to(feather)
  expect has_quill(tab, feather - corner) and has_big_ring(tab, tip_of(:cats_tail) - corner)
  tab.key_up("s")
  wait(3s)
  expect has_quill(tab, tip_of(:cats_tail) - corner)
  tab.press("p")
  wait(4s)
  expect whereabouts(tab) == ["Ada, Alfie, Agnes, Archie and Amos, on the cat’s tail."]
}

// Chooses Bertie, who is on the right, and holds S while the arrows move his feather.
fn lead_bertie(tab: BrowserTab, ups: Int, rights: Int) {
  for key in ["right", "up"] { tab.press(key) }
  wait(500ms)
  tab.key_down("s")
  for _ in 0..ups { tab.press("up") }
  for _ in 0..rights.abs() {
    tab.press(if rights < 0 { "left" } else { "right" })
  }
}

test "a phone keeps the keys' feather in view, on either side, paused or not, despite the mouse" {
  set_time_limit(5m)
  tab = take_steady_seat(390, 800)
  (ups, rights) = each((15, -25), (12, 12))
  lead_bertie(tab, ups, rights)
  match each("paused", "playing", "the mouse moves") {
    "playing" => tab.press("p")
    "the mouse moves" => point_at(tab, dot(280.0, 100.0))
    else => {}
  }

  // Bertie hasn't caught up yet.
  wait(500ms)
  feather = feather_after(bertie, ups, rights)
  corner = if rights < 0 { view_going_left_to(feather) } else { phone_view_going_right_to(feather) }
  expect has_quill(tab, feather - corner)
}

test "the view stays where S was let go while paused, until a play, a pan or another choice" {
  set_time_limit(5m)
  tab = take_steady_seat(390, 800)
  lead_bertie(tab, 15, -25)

  // The view has had no frame in which to catch up.
  tab.key_up("s")
  wait(500ms)
  tail = tip_of(:cats_tail) - view_going_left_to(feather_after(bertie, 15, -25))
  expect has_quill(tab, tail)

  next = each("nothing", "a mouse's move", "a tap", "a pan", "a play", "a choice", "S again")
  match next {
    "a mouse's move" => point_at(tab, dot(280.0, 100.0))
    "a tap" => {
      touch(tab, dot(260.0, 90.0))
      tab.finger_up()
    }
    "a pan" => {
      drag_mouse(tab, dot(280.0, 100.0), dot(220.0, 100.0))
      tab.pointer_up()
    }
    "a play" => for _ in 0..2 { tab.press("p") }
    "a choice" => tab.press("right")
    "S again" => tab.key_down("s")
    else => {}
  }

  wait(1s)
  expect has_quill(tab, tail) == (next is "nothing" | "a mouse's move" | "a tap")
  if next == "a pan" { expect has_quill(tab, tail - dot(60.0, 0.0)) }

  // The view is back on Bertie, whose new feather is at his nose.
  if next == "S again" {
    expect has_quill(tab, feather_after(bertie, 0, 0) - phone_view_going_right_to(mark_of(bertie)))
  }
}
