import test_tabs { css, wait }
import ./audience { brightness_at, click_at, mark_of, take_seat, tally }
import ./picture/camera { dot }

with test_tabs

// Pups 0 to 4 are Ada, Alfie, Agnes, Archie and Amos Acorn, who start at the front of the floor.

test "a click on a link frees that pup and its followers" {
  tab = take_seat()
  flank = mark_of(4) - dot(28.0, 0.0)
  expect tally(tab) == "48 of 48 with Mother" and brightness_at(tab, flank) < 110
  click_at(tab, mark_of(2))
  expect tally(tab) == "45 of 48 with Mother"
}

test "a click on the bare floor does nothing, and a second click on a loose pup does no more" {
  tab = take_seat()
  click_at(tab, dot(850.0, 870.0))
  expect tally(tab) == "48 of 48 with Mother"
  click_at(tab, mark_of(4))
  click_at(tab, mark_of(4))
  expect tally(tab) == "47 of 48 with Mother"
}

test "nobody moves while the film is paused" {
  tab = take_seat()
  flank = mark_of(4) - dot(28.0, 0.0)
  wait(2s)
  expect brightness_at(tab, flank) < 110
  tab.click("Play")
  wait(1s)
  expect brightness_at(tab, flank) > 130
}
