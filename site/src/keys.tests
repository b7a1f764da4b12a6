import test_tabs { BrowserTab, becomes_true, css, role, wait }
import ./audience {
  has_big_ring, lead_ada_to_cat, mark_of, point_at, subtitles, take_seat, take_steady_seat, tally,
  whereabouts,
}
import ./picture/camera { project }
import ./rules/roll_call { ada, daisy }
import ./stage/party { Party }
import ./stage/strays
import ./stage/tails

with test_tabs

test "the arrows choose a pup, going round at each end, and S makes it sneeze" {
  tab = take_seat()
  for (key, name) in [
    ("right", "Ada"), ("left", "Wren"), ("up", "Ada"), ("down", "Wilf"), ("right", "Winnie"),
  ] {
    tab.press(key)
    expect tab.is_visible("{name} is chosen.")
  }

  tab.press("s")
  expect tally(tab) == "45 of 48 with Mother"
}

test "moving the mouse drops the chosen pup, and S ignores the one that the mouse is on" {
  tab = take_seat()
  for key in ["right", "up", "up", "up"] { tab.press(key) }
  expect tab.texts(role(:status)) == ["Dot is chosen."]
  point_at(tab, mark_of(daisy))
  expect not tab.has_text(css("main"), "is chosen.")
  tab.press("s")
  expect tab.texts(role(:status)) == ["Ada is chosen."] and tally(tab) == "48 of 48 with Mother"
  tab.press("s")
  expect tally(tab) == "43 of 48 with Mother"
}

test "a count comes down once a sneeze makes it wrong, even while paused, and she counts again" {
  set_time_limit(120s)
  tab = take_seat()
  for key in ["right", "right", "right", "s", "p"] { tab.press(key) }
  first_count = "“One, two... two?” Mrs. Acorn came with five."
  expect becomes_true(12s, () => subtitles(tab) == [first_count])

  for key in ["p", "left", "s"] { tab.press(key) }
  expect subtitles(tab).is_empty()
  tab.press("p")
  expect becomes_true(12s, () => subtitles(tab) == ["“One... one?” Mrs. Acorn came with five."])
}

test "with every pup astray at once, the first card is still a mother's count" {
  set_time_limit(120s)
  tab = take_seat()
  for _ in 0..12 {
    for key in ["up", "s"] { tab.press(key) }
  }

  expect tally(tab) == "0 of 48 with Mother" and subtitles(tab).is_empty()
  tab.press("p")
  expect becomes_true(12s, () => not subtitles(tab).is_empty())
  expect subtitles(tab)[0].contains("” Mrs. Acorn came with five.")
}

test "holding P down plays or pauses just once" {
  tab = take_seat()
  tab.key_down("p")
  for _ in 0..3 {
    expect tab.is_visible("Pause")
    tab.key_repeat("p")
  }
}

// Chooses Amos, and makes him sneeze without letting go of S.
fn take_up_amos(tab: BrowserTab) {
  for _ in 0..5 { tab.press("right") }
  tab.key_down("s")
}

test "while S is held, the arrows lead the pup, here to the cat" {
  set_time_limit(120s)
  tab = take_seat()
  take_up_amos(tab)
  for _ in 0..16 { tab.press("up") }
  for _ in 0..11 { tab.press("left") }
  tab.key_up("s")
  tab.press("p")
  expect becomes_true(
    12s,
    () => subtitles(tab).any(text => text.starts_with("Amos has found a real tail.")),
  )
}

test "letting go of S sends the pup to the tail with the big ring, however it has swished since" {
  set_time_limit(120s)
  tab = take_seat()
  lead_ada_to_cat(tab)
  tab.key_up("s")
  tab.press("p")
  wait(4s)
  expect whereabouts(tab) == ["Ada, Alfie, Agnes, Archie and Amos, on the cat’s tail."]
}

test "a held key keeps a pup loose as a held button does, and lets it go however the hold ends" {
  set_time_limit(5m)
  tab = take_seat()
  take_up_amos(tab)
  for key in ["right", "p"] { tab.press(key) }
  expect becomes_true(12s, () => not subtitles(tab).is_empty())
  tab.key_repeat("s")
  wait(3s)
  expect tab.is_visible("0 of 15 scenes") and tally(tab) == "47 of 48 with Mother"

  match each("key up", "another window", "a menu", "key up in the program") {
    "key up" => tab.key_up("s")

    // The browser's menu would swallow the key's release.
    "a menu" => tab.right_click(css(".prompt"))
    "another window" => {
      tab.hide()
      tab.show()
    }
    else => {
      tab.press_in("Program", "enter")
      tab.key_up("s")
      tab.press("escape")
    }
  }

  expect becomes_true(40s, () => tally(tab) == "48 of 48 with Mother")
}

// How many tails have a big ring, once Ada has sneezed in the opening shot.
fn count_big_rings(tab: BrowserTab) -> Int {
  var party = Party(0)
  strays.sneeze(edit party, ada)
  leads = [:mother(:acorn)] + tails.tails_for(party, ada).map(tail => tail.lead)
  leads.count(lead => has_big_ring(tab, project(party.end_of(lead))))
}

test "with S held, the big ring shows from the first arrow" {
  set_time_limit(120s)
  tab = take_steady_seat(1440, 900)
  tab.press("right")
  tab.key_down("s")
  wait(250ms)
  expect count_big_rings(tab) == 0
  tab.press("up")
  wait(250ms)
  expect count_big_rings(tab) == 1
}
