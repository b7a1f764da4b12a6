import test_tabs { BrowserTab, becomes_true, open_blank_tab, wait }
import ./audience { brightness_at, click_at, mark_of, subtitles, take_seat, tally }
import ./picture/camera { dot }
import ./rules/roll_call { ada, agnes, amos }

with test_tabs

test "a click on a link frees that pup and its followers" {
  tab = take_seat()
  flank = mark_of(amos) - dot(24.0, 0.0)
  expect tally(tab) == "48 of 48 with Mother" and brightness_at(tab, flank) < 110
  click_at(tab, mark_of(agnes))
  expect tally(tab) == "45 of 48 with Mother"
}

test "a click on the bare floor does nothing, and a second click on a loose pup does no more" {
  tab = take_seat()
  click_at(tab, dot(850.0, 870.0))
  expect tally(tab) == "48 of 48 with Mother"
  click_at(tab, mark_of(amos))
  click_at(tab, mark_of(amos))
  expect tally(tab) == "47 of 48 with Mother"
}

test "nobody moves while the film is paused" {
  tab = take_seat()
  flank = mark_of(amos) - dot(24.0, 0.0)
  wait(2s)
  expect brightness_at(tab, flank) < 110
  tab.click("Play")
  wait(1s)
  expect brightness_at(tab, flank) > 130
}

test "the mother counts on a card, fetches her pups, and gets a close-up" {
  set_time_limit(120s)
  tab = take_seat()
  click_at(tab, mark_of(agnes))
  tab.click("Play")
  expect becomes_true(
    12s,
    () => subtitles(tab).has("“One, two... two?” Mrs. Acorn came with five."),
  )
  expect brightness_at(tab, dot(800.0, 70.0)) < 30

  expect becomes_true(
    40s,
    () => subtitles(tab)
      .any(text => text.starts_with("Mrs. Acorn got Agnes, Archie and Amos back from ")),
  )
  expect tally(tab) == "48 of 48 with Mother"
  wait(750ms)
  expect brightness_at(tab, dot(215.0, 170.0)) > 170 and brightness_at(tab, dot(82.0, 185.0)) < 30

  expect becomes_true(
    8s,
    () => subtitles(tab) == ["All forty-eight present and correct. For the moment."],
  )
  expect becomes_true(4s, () => subtitles(tab).is_empty())
}

// The shades of a spot in the corner, where nothing but the flicker ever changes.
fn corner_shades(tab: BrowserTab) -> Set<Int> {
  var shades = Set<Int>()
  for _ in 0..6 {
    wait(250ms)
    shades.add(brightness_at(tab, dot(60.0, 220.0)))
  }

  shades
}

test "the picture flickers until the flicker is turned off" {
  tab = take_seat()
  tab.click("Play")
  expect corner_shades(tab).size > 1
  tab.click("Flicker")
  expect corner_shades(tab).size == 1 and tab.attribute("Flicker", "aria-pressed") == "false"
}

test "someone who asks for less motion starts without the flicker" {
  tab = open_blank_tab()
  tab.set_reduced_motion(true)
  tab.visit("/")
  expect tab.attribute("Flicker", "aria-pressed") == "false"
}

test "the piano is silent until it's asked for, and the film goes on while it plays" {
  tab = take_seat()
  expect tab.attribute("Piano", "aria-pressed") == "false"
  tab.click("Piano")
  click_at(tab, mark_of(ada))
  tab.click("Play")
  expect becomes_true(12s, () => subtitles(tab).has("“... Nobody?” Mrs. Acorn came with five."))
  expect tab.attribute("Piano", "aria-pressed") == "true" and tab.browser_messages().is_empty()
}

test "the page survives being pressed at random" {
  set_time_limit(120s)
  take_seat().run_random_steps(30)
}
