import test_tabs { BrowserTab, becomes_true, wait }
import ./audience { brightness_at, drag_to, mark_of, point_at, subtitles, take_seat, tally }
import ./rules/cast { Pup, family_of }
import ./stage/party { Party }
import ./stage/space { Point }

with test_tabs

// Where the tail that a pup lets go of in the opening shot will have got to.
fn way_home(pup: Pup, seconds: F64) -> Point {
  var later = Party(0)
  _ = later.story.sneeze(pup)
  later.advance(seconds)
  later.end_of(:mother(family_of(pup)))
}

// The sides of the frame that have an open iris, which is a pool of light in a black rim.
fn open_irises(tab: BrowserTab) -> List<Text> {
  sides: List<(Text, F64)> = [("left", 240.0), ("right", 1360.0)]
  sides
    .filter(
      ((_, x)) => brightness_at(tab, dot(x - 25.0, 170.0)) > 170
        and brightness_at(tab, dot(x + 158.0, 185.0)) < 30
    )
    .map(((side, _)) => side)
}

test "two close-ups that are owed at once are drawn in turn, each with its own subtitle" {
  set_time_limit(120s)
  tab = take_seat()
  tab.click("Flicker")

  // Amos is kept on the feather until Cora is home.
  drag_to(tab, 11, way_home(11, 1.0))
  point_at(tab, mark_of(4))
  tab.pointer_down()
  point_at(tab, camera.project(way_home(4, 1.75)))
  tab.press("p")
  wait(1750ms)
  expect tally(tab) == "47 of 48 with Mother"
  tab.pointer_up()
  wait(750ms)
  expect tally(tab) == "48 of 48 with Mother"

  expect subtitles(tab).last() == "Mrs. Crumpet got Cora back again."
  expect open_irises(tab) == ["right"]
  wait(3250ms)
  expect subtitles(tab).last() == "Mrs. Acorn got Amos back again."
  expect open_irises(tab) == ["left"]
  wait(3250ms)
  expect subtitles(tab) == ["All forty-eight present and correct. For the moment."]
  expect open_irises(tab).is_empty()
}
