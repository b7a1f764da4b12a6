import test_tabs { wait }
import ./audience { brightness_at, click_at, mark_of, subtitles, take_seat }
import ./picture/camera { dot }
import ./rules/roll_call { amos }

with test_tabs

const opening_card = "Hold On to Mother Click a link in any chain, and it sneezes apart."

// This spot is black on a card, which hides the bride's white skirt.
const foot_of_card = dot(740.0, 255.0)

test "the opening card stays up for six seconds of film" {
  set_time_limit(120s)
  tab = take_seat()
  expect subtitles(tab) == [opening_card]
  tab.click("Play")
  wait(5500ms)
  expect subtitles(tab) == [opening_card]
  wait(1s)
  expect subtitles(tab).is_empty()
}

test "a sneeze takes the opening card down at once, even while paused" {
  tab = take_seat()
  expect brightness_at(tab, foot_of_card) < 30
  click_at(tab, mark_of(amos))
  expect subtitles(tab).is_empty()
  wait(250ms)
  expect brightness_at(tab, foot_of_card) > 130
}
